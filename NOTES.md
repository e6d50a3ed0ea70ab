# Notes

## Open questions
- **Does "paired digits" mean that the digits are written in pairs?** We took it so. Each pair is one easting digit and one northing digit, as in `16 27 38`, where other grids write `123 678`. When a line drops partway through `123 678`, what was heard (`1236`) reads as a different place. With pairs it reads as a larger cell around the right one.
- **Should digits in groups of four be refused?** Today `14 BF 4782 9503` is read as four pairs. If it was meant eastings first, as other grids write it, that's 23 km from the right place. Refusing it would also refuse pairs that were just typed two at a time, and wouldn't catch `47 95` or `478950`.
- **Should a reference have a check digit?** The spec's format has none. So a misheard digit, or a pair that's lost from the middle, gives another place with no warning. A check digit would catch most of those, but a shortened reference would need one of its own.
- **Should zones follow meridians and parallels?** The spec doesn't say, and ours don't. They're squares of the projection, so cells fill them exactly. Zones of latitude and longitude would cut cells into slivers, whose centres can lie in the next zone.
- **How short may a reference be?** We stop at the zone and both letters. A zone alone is some 2,300 km across, and is refused.

## Rules that must always hold
1. The grid letters never include I or O.
2. A written reference has as many easting digits as northing digits.
3. Reading a written reference gives back exactly the zone, letters and digits that it was made from.
4. A point's reference is in the zone that contains the point, and no cell reaches across a zone edge.
5. Decoding a reference, and encoding the result at the same precision, gives the same reference.
6. A shortened reference gives the centre of a larger cell around the same place. One that's cut off never sends a team somewhere else.
7. The position that comes back is within one cell of the position that was encoded, anywhere on Earth.

## Other rules
- A point on an edge belongs to the cell on its grid east or north. To allow for rounding, a point within about 10 nm of a cell's edge counts as on it. Exactly on an edge between two faces, it belongs to the one that cube.stet lists first.
- Longitudes 180 and -180 give the same reference, and so does every longitude at a pole.
- A zone is always two digits. `7 KD` is refused, since it may be what was heard of `37 KD`.
- Anything but spaces after a fifth pair is refused as `too_many_pairs`, even if it isn't a pair.
- Tabs and line ends count as spaces. No other separator is read.
- Shortening to more pairs than a reference has leaves it as it is.
- Positions come back in whatever datum they went in with. None is converted.
