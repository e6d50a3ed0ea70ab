# gridref
A Stet package that turns any position on Earth into a short reference that can be read aloud, such as `14 BF 49 75 80`, and turns references back into positions. The grid is its own, so its references aren't those of MGRS or any national grid.

Add it with `stet add DIR rescue/gridref`, where DIR is this folder.

```stet
import rescue/gridref { Position }

fn main() {
  reference = gridref.encode(Position(56.79685, -5.00351), 5)
  Console.print("{reference}")               // 14 BF 49 75 80 23 74
  Console.print("{reference.shortened(3)}")  // 14 BF 49 75 80

  // The line dropped after two pairs, so this is the centre of a 1 km cell.
  place = gridref.decode("14 bf 49 75")
  Console.print("{place.latitude.to_fixed(3)}, {place.longitude.to_fixed(3)}")  // 56.801, -5.009
}
```

demo/main.stet shows an app that logs a call, and asks again for what it can't read.

| Call | What it does |
|-|-|
| `Position(latitude, longitude)` | Takes degrees. Fails with a `PositionError` outside ±90 and ±180. |
| `encode(place, precision)` | Returns the `Reference` of the cell around a position, with 0 to 5 pairs of digits. Check a precision from outside with `Precision.of(n)`. |
| `decode(text)` | Returns the centre of the cell that the text names. It's `parse` and then `centre`. |
| `parse(text)` | Returns a `Reference`. Fails with a `ParseError`, which says what was expected and where. |
| `centre(reference)` | Returns the centre of its cell. |
| `zone_of(place)` | Returns the zone that contains a position. |
| `"{reference}"` | Writes a reference. Its parts are `zone`, `easting_letter`, `northing_letter` and `pairs`. |
| `reference.precision()`, `reference.shortened(precision)` | Count its pairs, and drop some from the end. |

## References
In `14 BF 49 75 80`, `14` is one of 96 zones. `B` and `F` are the column and row of a square in it, from A to Z without I and O. **Each pair is one easting digit and one northing digit,** so the easting here is 478 and the northing is 950. A pair picks one of 10 by 10 smaller cells, and dropping pairs from the end names a larger cell around the same place.

| Pairs | 0 | 1 | 2 | 3 | 4 | 5 |
|-|-|-|-|-|-|-|
| A cell's rough width, and the most that a position can be from its centre | 100 km | 10 km | 1 km | 100 m | 10 m | 1 m |

Either case is read, and spaces are optional, but a space can't split the zone or a pair. There's no check digit, so a misheard digit, or a pair that's lost from the middle, names another place. So do digits that are written eastings first, as other grids have them: `14 BF 4782 9503` is read as `14 BF 47 82 95 03`.

## The projection
1. The Earth is taken as a sphere inside a tilted cube. The front face's middle is at 30°N 20°E, where grid north is 10° east of true north. cube.stet lists the faces.
2. A ray from the Earth's centre through the position meets a face. Let `a` and `b` be its angles east and north of that face's middle, in units of 45°.
3. The easting is `a + a(1 - a²)(0.085 - 0.065b²)`, from -1 to 1, and the northing is the same with `a` and `b` swapped. This keeps cells' areas within 4% of each other. Decoding undoes it by Newton's method.
4. Each face is 4 by 4 zones, numbered in rows from its south-west corner. Each zone is 24 by 24 lettered squares.

Easting and northing follow the grid, and not the compass. A cell's sides can be some 30% off its rough width, and it's skewed near the cube's corners, so work out distances and bearings from decoded positions.

## What's proved
**Text**
- A written reference never has an I or an O, and has as many easting digits as northing digits. Parsing it gives back the same zone, letters and digits.
- `parse` and `decode` read every spelling of a reference as that reference, and refuse all other text. A spelling is in either case, with any spaces that don't split the zone or a pair. grammar.stet defines it.
- Any spelling that's cut off is refused if it ends before the second letter or inside a pair. Otherwise it's read with the pairs that got through.
- A refusal asks for the part that comes after the text before its offset, and never for a sixth pair.
- `parse` ends without a panic on any text. `decode` ends too, and has no panics but those of `centre`.

**The grid**
- Once a position is projected to a point of the grid, its reference names that point's zone and a cell that contains it. No cell of the grid reaches across a zone edge.
- Dropping pairs gives the reference that the same position has at the lower precision. Each one makes the cell ten times as wide on the grid, around the same place.

**The arithmetic,** with its rounding
- Newton's method converges at every point of a face.

### Where the proofs stop
The prover can't follow `sin`, `cos`, `tan` or `atan2`. So each of these is proved given a fact about them that's only tested.

| Proved | Given that |
|-|-|
| `encode` and `zone_of` never panic. | The position's direction from the Earth's centre isn't tiny, huge or NaN. |
| `centre` and `decode` never panic, and give a position that projects to the very centre of the cell, to a millionth of the smallest cell. | Turning the centre's two angles into a latitude and a longitude gives numbers in range, and turning those back gives the same face and angles, to about 100 nm. |

Tests try both facts at the poles, the 180th meridian and all over the Earth, and the second up to the edges of each face, where the error stays under a tenth of what's allowed.

**Checked on every call:** a decoded centre encodes to the same reference, and decoding panics if it wouldn't. Given that check, it's proved that a caller's reference, cut off anywhere, can only decode to a place with the same reference as the caller's, at the precision that got through.

**Only tested:**
- That the projection is the one described above. Tests compare it with a plain model in spherical trigonometry, and with fixed references. They cover every lettered square, every zone's corners and both sides of zone edges.
- Distances and areas on the ground, measured on a sphere for 625 cells of each face at each precision, including those at its corners and edges. Sides are from 0.72 to 1.26 of the rough width, and no corner is over 0.89 of it from the centre.
- That a position on a zone edge is in the zone to its grid east or north. It's tested along the edges that cross each face's middle.
- That a refusal's offset is at the part that's wrong.
