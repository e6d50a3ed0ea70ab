# Reviews

## 2027-01-07, at 27a5319
**No bug found.** The package was added to a separate program, and compared with models written afresh in Python.

- 355,000 positions, encoded and decoded: random ones, every whole degree, the poles, the 180th meridian, and points at and beside zone edges and cube corners. Each came back to the same reference and zone. Measured on the WGS 84 ellipsoid, none moved by over 0.88 of a cell's rough width. NaN, infinity and values out of range were refused.
- 200,000 plain, 200,000 checked and 400,000 spoken texts, whole, damaged or cut off, with odd spaces, stray punctuation and other scripts. Every answer, ending and offset matched.
- 200,000 references read back from their words, and their checked words were all refused.
- Checked calls with a part said twice, in every lettered square.
- Texts of 100 MB, which took 1.3 s at most. README.md's three examples print what it says.

### For the owner to decide
README.md and NOTES.md allow each of these, but each could hurt a user. The worst is first.

1. **A caller who starts a checked call again can be put in the wrong cell.** This isn't a slip, and README.md didn't name it. `14 AD 49 75`, said as `14 ADD 14 ADD 49A 75W`, is read as `14 AD 14`, 61 km away, because the second `14 A` passes as a group. That happens in 2,280 of the 55,296 lettered squares, or 1 in 24. The reading is doubtful, but it has a pair, so the demo asks again only from group 2. Given `75W`, it then logs `14 AD 14 75` as clean, "within 1000 m", and 59 km out. A whole call that's said twice gains a false last pair about as often: `14 ABP 49J 75T 14 ABP 49J 75T` gives `14 AB 49 75 14`, doubtful. Should a fresh start be noticed, or every doubtful call be asked for from the start?
2. **Asking again from a doubtful offset can keep the wrong group.** `14 BFY 49J 75T 80L`, heard as `14 BFY 48H 75T 80L`, gives `14 BF 48`, the next 10 km cell. The demo asks again from group 2, and gets the same answer however often the caller repeats it correctly. Asking from the start would cure this too.
3. **`forty.` and `forty,` are read as 40.** If a transcriber punctuates a call that dropped during `fourteen, Bravo Foxtrot, forty nine`, the answer is `14 BF 40`, 90 km out, with no warning. This is NOTES.md's second open question.
4. **A last pair of `forty` with nothing after it is refused,** though the ticket allows it: `fourteen, Bravo Foxtrot, forty` is a `bad_pair` at 25. That's 8 of the 100 pairs, when they're said that way. This is NOTES.md's first open question.
5. **Plain text and words have no check,** so these are read with no warning:
   - `14 BF 4782 9503`, with eastings first as on other grids, is 22 km from the place meant. Its groups of four would be enough to refuse it.
   - `14 BF 49 75 80` without its `49` is 50 km out.
   - A zone of `fourteen` heard as `forty` is 15,000 km out.
   - `14 BFY` without its F is `14 BY`, 1,800 km out, to `parse`. So are its words, to `parse_words`.
6. **Two wrong digits in a checked pair can be clean,** as README.md's table says. `14 BFY 57J 75T 80L` is 21 km from `14 BFY 49J 75T 80L`.

## 2027-01-07, at fec9b0b
**One bug found.** This looked where the review above didn't: at shipping a program that uses the package, other builds, exact arithmetic, and text that only looks like a reference.

### Bug: a program that decodes can't be released
**Input.** README.md's first example, unchanged, in a new project, with Stet 20270105-b000e3838:
1. Run `stet new app tool`, and in it `stet add DIR rescue/gridref`.
2. Remove the starter's src/rules.stet, src/main.tests and test/run.sh, and put the example in src/main.stet.
3. Run `stet release`.

**Right answer.** It writes out/main. SPEC.md asks for a package that other programs import, so that an app can turn references back into coordinates, and a release is how such an app ships.

**What it did.** It built nothing, and exited with 1:
```
deps/rescue.gridref/placing.stet:52: not proved: it needs a `proved require` to give an answer here, and that leads to `is_within`, which is ordinary code that may panic or never return
release: FAILED: the claim at deps/rescue.gridref/placing.stet:52 isn't proved.
```
- A call of `decode` or of `centre` is enough. Programs that use only the other calls are released.
- The app's `stet prove` and `stet release --thorough` fail in the same way, and running `stet prove deps` first doesn't help.
- It only shows from another project. The app's `stet build` and `stet prove deps` pass, and so do the releases of the package itself and of its demo.

### What else was tried
- 30,000 positions on or within a millimetre of the edges of cells, zones and faces, or a bit away from the poles, zero and the 180th meridian, against a 40-digit model of README.md's projection. Each was in the right cell at all six precisions, given NOTES.md's 10 nm. 14,000 centres were right to 50 nm.
- The same inputs in a development build, an optimized one and JavaScript. Every digit agreed.
- Cells at four places in every lettered square. README.md's figures hold on a sphere. On WGS 84, areas differ by 4.2%, and not 4%.
- References that the caller builds, edits or keeps in a Set, 16 tasks that call the package, and `stet test --for 4m`. Nothing failed.
- Checked calls with groups out of order or one extra character, and the mistakes below.

### More for the owner to decide
No rule forbids these, and README.md names none of them. The worst is first.

1. **"Twelve" heard as "twenty" always passes the check,** and so does the reverse, since 12 and 20 both add 4 to the total. `12 BFW 49G 75R`, taken down as `20 BFW 49G 75R`, is clean and 10,400 km out. `14 BFY 12G 75R` as `14 BFY 20G 75R` is clean and 21 km out. It counts as two wrong digits, but it's one misheard word, and the ticket says that walkers say numbers this way. Thirteen to nineteen, heard as thirty to ninety, are always caught.
2. **Two groups said again are clean 1 time in 11.** That's a caller who is asked for group 3, and goes back to group 1. `14 BFY 49J 05Q 80H`, said as `14 BFY 49J 05Q 49J 05Q 80H`, is read as `14 BF 49 05 49 05 80`. The demo logs it as "within 1 m", 950 m out. Unlike the fresh start in the review above, it isn't doubtful.
3. **Ordinary text can be a plain reference.** `10 km`, `10 am`, `21st`, `50 ft` and `14th 10 30` all decode, with no warning. That matters if an app tries `decode` on whatever is in a call's log.
4. **An MGRS reference starts as a checked one does, and passes 1 time in 24.** `30V UM 12345 67890` is read as `30 VU`, off China. It's doubtful with no pairs, so the demo asks from the start, and would get the same answer each time.
5. **The demo can ask for a group that doesn't exist.** For `14 BFY 49J 75T 80L 23U 74C over`, or with a full stop for `over`, its `checked_log_entry` gives the right place and "ask again from group 6". An app that copies it would do so too.
