# gridref
gridref is a Stet package for apps that log calls from rescue teams, orienteering clubs and others who read positions aloud. It turns any position on Earth into a short reference, such as `14 BF 49 75 80`, and turns what was heard back into a latitude and a longitude. If the line drops part of the way through, the pairs of digits that got through still name a larger cell around the same place.

The grid is the package's own, so its references aren't those of MGRS or any national grid. Both ends of a call have to use it.

## Getting started
In your project, run `stet add DIR rescue/gridref`, where DIR is this folder. Then put this in src/main.stet, and run it with `stet run`.

```stet
import rescue/gridref { Position }

fn main() {
  reference = gridref.encode(Position(56.79685, -5.00351), 5)
  Console.print("{reference}")
  Console.print("{reference.shortened(3)}")

  // The line dropped after two pairs, so this is the centre of a 1 km cell.
  place = gridref.decode("14 bf 49 75") catch error {
    Console.print("ask again: {error}")
    return
  }

  Console.print("{place.latitude.to_fixed(3)}, {place.longitude.to_fixed(3)}")
}
```

It prints this.

```text
14 BF 49 75 80 23 74
14 BF 49 75 80
56.801, -5.009
```

In `14 BF 49 75 80`, `14` is one of 96 zones. `B` and `F` are the column and row of a square in it, from A to Z without I and O. **Each pair is one easting digit and one northing digit,** so the easting here is 478 and the northing is 950. A pair picks one of 10 by 10 smaller cells, and dropping pairs from the end names a larger cell around the same place.

| Pairs | 0 | 1 | 2 | 3 | 4 | 5 |
|-|-|-|-|-|-|-|
| A cell's rough width, and the most that a position can be from its centre | 100 km | 10 km | 1 km | 100 m | 10 m | 1 m |

## Which form to choose
A reference has three forms. **Use the checked form for a call that's read aloud,** since it's the only one with a check on what was heard.

| Form | Looks like | Choose it when | Write it with | Read it with |
|-|-|-|-|-|
| Plain | `14 BF 49 75` | The reference is stored, shown or sent as text, where nobody can mishear it. | `"{reference}"` | `parse` or `decode` |
| Checked | `14 BFY 49J 75T` | Someone reads it out, and someone else takes it down. | `checked_text`, or `checked_words` for the caller to read out | `parse_checked` |
| Words | `one four, Bravo Foxtrot, four niner, seven five` | All that you have is a transcript of a plain call. | `plain_words` | `parse_words` |

### Taking a checked call
The checked form has a check letter after the grid letters and after each pair. A pair with its check letter is a group. With this form, a slip is refused or only gives a larger cell. A slip is one wrong character, the two digits of the zone or a pair swapped, up to five characters in a row lost, or one group said twice running.

```stet
import rescue/gridref

fn main() {
  // The caller said 75, but it was heard as 79.
  reading = gridref.parse_checked("14 BFY 49J 79T 80L") catch error {
    Console.print("ask again: {error}")
    return
  }

  Console.print("{reading.reference}")
  match reading.ending {
    :clean => {}
    :cut_off(offset) => Console.print("ask again from offset {offset}")
    :doubtful(_) => Console.print("ask again from the start")
  }
}
```

```text
14 BF 49
ask again from the start
```

demo/main.stet is a small app that logs plain and checked calls, and asks again for what it can't read. Copy its `CheckedCall` to follow a call over several tries.

### Reading a transcript
```stet
import rescue/gridref

fn main() {
  reference = gridref.parse_words("Fourteen, Bravo Foxtrot, forty nine, seven five.")
  Console.print("{reference}")
}
```

```text
14 BF 49 75
```

## Warnings
Read these before you ship an app, since each is a way to send a team to the wrong place.

### Plain text and words
- **Neither has a check.** A misheard digit, or a pair that's lost from the middle, names another place. So does `fourteen` heard as `forty`.
- **Digits can't be written eastings first,** as other grids have them. `14 BF 4782 9503` is read as `14 BF 47 82 95 03`, which is another place.
- **Ordinary text can be a plain reference.** `10 km` is read as `10 KM`, and `14th 10 30` as `14 TH 10 30`. So don't decode whatever is in a call's log, but only what the caller gave as a reference.
- **In words, a last pair of `twenty`, `thirty` and so on up to `ninety` needs a comma or a full stop after it.** `fourteen, Bravo Foxtrot, forty` is refused as a `bad_pair`, since it may be all that was heard of `forty nine`, and `14 BF 40` is some 90 km from `14 BF 49`. Ask for that pair again. `forty.` is read as 40, so don't add a full stop to get past the refusal, or let a transcriber add one to a call that dropped.

### Checked calls
- **A checked call must be spoken digit by digit,** as `checked_words` writes it: "one two", and never "twelve". 12 and 20 have the same check letters, so "twelve" heard as "twenty", or the reverse, always passes, in the zone or in any pair. `12 BFW 49G 75R`, taken down as `20 BFW 49G 75R`, is clean and 10,400 km out.
- **If a reading is doubtful, ask again from the start, and keep nothing of the call,** as the demo does. Its grid letters or its pairs may be what's wrong, and asking from the offset would keep them. Only a call that's cut off carries on from its offset.
- **A clean reading may be short.** A call that lost its last groups whole is clean too, so look at its precision.
- **Have callers give at least one pair.** Where it takes a later group to raise the doubt, a call that has none is clean.
- **A caller who loses their place should give the whole call afresh,** from its zone, and never go back over some of its groups. If the new call follows the old in one text, that's doubtful or refused, so the app asks once more. But a fresh start that drops before its second grid letter can't be told from a group, so `14 ADD 14 A` is `14 AD 14`, clean.
- **Don't fall back on `parse` or `decode` for a checked call that's refused.** With its F lost, `14 BFY` is the plain reference `14 BY`. The same goes for its words and `parse_words`.
- **An MGRS reference can pass for a checked one,** about 1 time in 24. `30V UM 12345 67890` is read as `30 VU`, doubtful at offset 7. Asking again gets the same answer, so make sure which grid the caller is using.
- **A mistake that's worse than a slip can give the wrong place.** The table has some, with each way of making one counted as equally likely.

| Mistake | Gives the wrong place | With the ending |
|-|-|-|
| Two wrong digits in one pair | 1 time in 10 | Clean |
| "Twelve" heard as "twenty", or the reverse, in the zone or a pair | Always | Clean |
| Two groups in a row lost, before another | 1 in 11 | Clean |
| Two groups said again, as in `14 BFY 49J 05Q 49J 05Q 80H` | 1 in 11 | Clean, unless that makes over five groups |
| Two wrong digits in the zone | 1 in 23 | Nearly always clean |
| A wrong digit and a wrong check letter in one group | 1 in 23 | Doubtful at the next group |
| Two wrong grid letters | 1 in 23 | Mostly doubtful at the first group, but clean 1 time in 308 overall |
| The grid letters swapped | 1 in 23, when they're 12 apart, as in `AN` | Doubtful at the first group |
| The second grid letter swapped with the check letter | 3 in 10 | Doubtful at the first group |
| The first grid letter said twice | 1 in 25 | Doubtful at the first group |
| A fresh start that drops between its grid letters, as in `14 ADD 14 A` | 1 in 24 | Clean |

### Positions
- **Work out distances and bearings from decoded positions.** Easting and northing follow the grid, and not the compass. A cell's sides can be some 30% off its rough width, and it's skewed near the corners of the cube that the Earth is projected onto.
- **No datum is converted.** Positions come back in whatever datum they went in with.

## What's proved, and what's only tested
The compiler proves these for every input. The [last section](#the-proofs-in-detail) says exactly what each covers.
- The plain text, checked text and plain words that the package writes are read back as exactly the same reference.
- A call that's cut off, in any of the three forms, is refused or read as the caller's own reference, whole or shortened. So is a checked call with one slip, or one that starts again and gets as far as its second grid letter.
- No text can make `parse`, `parse_checked` or `parse_words` panic or hang.
- A written reference never has an I or an O, and has as many easting digits as northing digits.
- Once a position is projected onto the grid, its reference names its own zone and a cell that contains it. No cell reaches across a zone edge.

The prover can't follow trigonometry. So it proves that encoding and decoding never panic, and that decoding finds the very centre of a cell, only given two facts that are tested. That a decoded centre encodes to the same reference is checked on every call.

The rest is only tested. That includes the projection's formula, the sizes of cells on the ground, the choice of words, what's made of wordings such as `forty nine`, and the rates in the table above.

## The calls
| Call | What it does |
|-|-|
| `Position(latitude, longitude)` | Takes degrees. Fails with a `PositionError` outside ±90 and ±180. |
| `encode(place, precision)` | Returns the `Reference` of the cell around a position, with 0 to 5 pairs of digits. Check a precision from outside with `Precision.of(n)`. |
| `decode(text)` | Returns the centre of the cell that the text names. It's `parse` and then `centre`. |
| `parse(text)` | Returns a `Reference`. Fails with a `ParseError`, which says what was expected and where. |
| `centre(reference)` | Returns the centre of its cell. |
| `zone_of(place)` | Returns the zone that contains a position. |
| `"{reference}"` | Writes a reference. Its parts are `zone`, `easting_letter`, `northing_letter` and `pairs`. |
| `reference.precision()`, `reference.shortened(precision)` | Count its pairs, and drop some from the end. Shortening never adds a pair, so a reference that's short enough already comes back as it is. |
| `checked_text(reference)` | Writes a reference with check letters, for the radio. |
| `parse_checked(text)` | Returns a `Reading`, which has a `reference` and an `ending`. Fails with a `CheckedError`, which says what's wrong and where. |
| `plain_words(reference)`, `checked_words(reference)` | Write either form as words to read out. |
| `parse_words(text)` | Returns the `Reference` that the words of a plain call name. Fails with a `WordsError`, which says what was expected and where. |

## The forms in detail
### Plain text
Either case is read, and spaces are optional, but a space can't split the zone or a pair.

### Checked text
The check letters are worked out in three steps.

1. Number the letters from A as 0 to Z as 23, skipping I and O.
2. Start a total with twice the zone's first digit, plus its second, plus five times the first letter, plus seven times the second. The first check letter is the total's remainder on dividing by 24.
3. Each pair adds to the total twice its first digit, plus its second. Its check letter is the total's remainder on dividing by 11, plus 12 for the second and fourth pairs.

Either case is read, and spaces, tabs and line ends are ignored wherever they fall. Text is refused as `bad_zone`, `bad_letter` or `bad_check_letter` at the first of those that's missing or invalid. If the first check letter doesn't match, it's refused as a `mismatch`, at the zone's offset. Otherwise the reference has every pair before the first group that isn't whole and right, or before a fresh start, and the ending says what was left over.

| Ending | Left over |
|-|-|
| `clean` | Nothing. |
| `cut_off(offset)` | Only one or two digits, after fewer than five pairs. |
| `doubtful(offset)` | Anything else. Later groups are dropped, even if they look right. |

An offset counts bytes from 0. An ending's is that of the first character that was dropped, spaces aside.

A caller may make a fresh start. Where a group is due, and the text goes on with the call's own zone and both of its grid letters, the caller has started again. The reading keeps the pairs before that, and is doubtful at the repeated zone. Nothing after it is read, so `14 ADD 14 ADD 49A` is `14 AD`, doubtful at offset 7.

`checked_words` says `07 XJA 09B` as `zero seven, X-ray Juliett Alfa, zero niner Bravo`, with the NATO alphabet, and a comma for each space. The checked form's words aren't read back in.

### Words
The text is in parts, with a comma between them: the zone, the two grid letters, and up to five pairs. One comma or full stop may end it. Words are in either case, and need a space between them. Any number of spaces, tabs and line ends may stand around a word, a comma or the full stop.

| Part | Is said as |
|-|-|
| The zone, or a pair | Two digits, as in `zero seven`, or a number from ten to ninety nine, as in `fourteen`, `eighty`, `forty nine` or `forty-nine`. `nine` and `niner` are the same. |
| The grid letters | Two of the words that `plain_words` writes, or `Alpha` or `Juliet`. |

Anything else is refused, including numerals, `oh` for zero, and the words of the checked form. A `WordsError` has a `problem`, which is `bad_zone`, `bad_letter`, `bad_pair`, or `too_many_pairs` for anything after a fifth pair and its comma. Its `offset` counts the bytes before the first part that's wrong, spaces aside, or is the text's end if a part is missing.

## The projection
1. The Earth is taken as a sphere inside a tilted cube. The front face's middle is at 30°N 20°E, where grid north is 10° east of true north. cube.stet lists the faces.
2. A ray from the Earth's centre through the position meets a face. Let `a` and `b` be its angles east and north of that face's middle, in units of 45°.
3. The easting is `a + a(1 - a²)(0.085 - 0.065b²)`, from -1 to 1, and the northing is the same with `a` and `b` swapped. This keeps cells' areas within 4% of each other. Decoding undoes it by Newton's method.
4. Each face is 4 by 4 zones, numbered in rows from its south-west corner. Each zone is 24 by 24 lettered squares.

## The proofs in detail
### Proved of plain text
- A written reference never has an I or an O, and has as many easting digits as northing digits. Parsing it gives back the same zone, letters and digits.
- `parse` and `decode` read every spelling of a reference as that reference, and refuse all other text. A spelling is in either case, with any spaces that don't split the zone or a pair. plain_grammar.stet defines it.
- Any spelling that's cut off is refused if it ends before the second letter or inside a pair. Otherwise it's read with the pairs that got through.
- A refusal's problem fits its offset: it names the zone, letter or pair that's due there, or too many pairs after a fifth. That the offset is at the mistake is only tested.
- `parse` ends without a panic on any text. `decode` ends too, and has no panics but those of `centre`.

### Proved of checked text
- `checked_text` writes the check letters that are described above. Reading that gives back exactly the reference, clean.
- A checked reference with one slip or none, in any case and spacing, and cut off anywhere, is refused or read as the caller's own reference, whole or shortened. A slip is just one of the four mistakes listed under "Taking a checked call".
- A checked reference that's broken off after any character and started again, at least as far as its second grid letter, is refused or read as the caller's own reference, whole or shortened. Anything may follow that letter. This doesn't cover a call that has a slip as well, before the fresh start or in it.
- `parse_checked` gives the longest reference whose checked form the text begins with, case and spaces aside, without reading into a fresh start. It refuses the text only if there's none. Its endings, refusals and offsets are those described above. It ends without a panic on any text.
- No text is accepted by both `parse` and `parse_checked`.

### Proved of words
- `parse_words` reads what `plain_words` writes as exactly that reference.
- If `parse_words` reads a text, then that text cut off anywhere is refused or read as the same reference, whole or shortened.
- `parse_words` ends without a panic on any text.

### Proved of the grid
- Once a position is projected to a point of the grid, its reference names that point's zone and a cell that contains it. No cell of the grid reaches across a zone edge.
- Dropping pairs gives the reference that the same position has at the lower precision. Each one makes the cell ten times as wide on the grid, around the same place.
- Decoding's iteration, by Newton's method, converges for every point of the grid, rounding included.

### Where the proofs stop
The prover can't follow `sin`, `cos`, `tan` or `atan2`. So each of these is proved given a fact about them that's only tested.

| Proved | Given that |
|-|-|
| `encode` and `zone_of` never panic. | The position's direction from the Earth's centre isn't tiny, huge or NaN. |
| `centre` and `decode` never panic, and give a position that projects to the very centre of the cell, to a millionth of the smallest cell. | Turning the centre's two angles into a latitude and a longitude gives numbers in range, and turning those back gives the same face and angles, to about 100 nm. |

Tests try both facts at the poles, the 180th meridian and all over the Earth, and the second up to the edges of each face, where the error stays under a tenth of what's allowed.

### Checked on every call
A decoded centre encodes to the same reference, and decoding panics if it wouldn't. Given that check, it's proved that a plain reference that's cut off never sends a team elsewhere. If it decodes at all, it's to a place in the caller's own cell, at the precision that got through.

### Only tested
- That an app can be released, whichever calls it uses. test/release.sh releases the examples above, an app for each call, and one with them all. slow/release_with_claims.sh releases an app whose own claims rest on the package's.
- That the projection is the one described above. Tests compare it with a plain model in spherical trigonometry, and with fixed references. They cover every lettered square, every zone's corners and both sides of zone edges.
- Distances and areas on the ground, measured on a sphere for 625 cells of each face at each precision, including those at its corners and edges. Sides are from 0.72 to 1.26 of the rough width, and no corner is over 0.89 of it from the centre.
- That a position on a zone edge is in the zone to its grid east or north. It's tested along the edges that cross each face's middle.
- That the words written for both forms are the ones described above.
- What `parse_words` makes of words that `plain_words` doesn't write, such as `forty nine`, and its refusals and their offsets. Tests compare it with a plain model that lists every way to say each part.
- That the demo recovers from a wrong group that it doubts, once the caller has answered what it asks.
- How often the worse mistakes get through. Tests count every way of making each one, in a sample call or in every lettered square. They count the MGRS references that pass, too.
