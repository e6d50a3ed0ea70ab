# Notes

## Open questions
None.

## Rules that must always hold
1. The grid letters never include I or O.
2. A written reference has as many easting digits as northing digits.
3. Reading a written reference gives back exactly the zone, letters and digits that it was made from.
4. A point's reference is in the zone that contains the point, and no cell reaches across a zone edge.
5. Decoding a reference, and encoding the result at the same precision, gives the same reference.
6. A shortened reference gives the centre of a larger cell around the same place. One that's cut off never sends a team somewhere else.
7. The position that comes back is within one cell of the position that was encoded, anywhere on Earth.
8. A checked reference with one slip, even if it's also cut off anywhere, is refused or gives the caller's own reference, whole or shortened. Spaces aside, a slip is one wrong character, the two digits of the zone or a pair swapped, up to five characters in a row lost, or one group said twice running.
9. Reading a checked reference as written gives back exactly that reference, clean.
10. No text is accepted as both plain and checked.
11. Reading the words that the package writes for a plain reference gives back exactly that reference.
12. An app can be released whichever of the package's calls it uses.
13. A checked call that's broken off anywhere and started again, at least as far as its second grid letter, is refused or gives the caller's own reference, whole or shortened.

## Other rules
- A point on an edge belongs to the cell on its grid east or north. To allow for rounding, a point within about 10 nm of a cell's edge counts as on it. Exactly on an edge between two faces, it belongs to the one that cube.stet lists first.
- Longitudes 180 and -180 give the same reference, and so does every longitude at a pole.
- A zone is always two digits. `7 KD` is refused, since it may be what was heard of `37 KD`.
- A zone alone is refused, in both forms and in words.
- In plain text, anything but spaces after a fifth pair is refused as `too_many_pairs`, even if it isn't a pair.
- In checked text, a zone that's invalid or unfinished is refused at the offset of its first character. If the text ends before a part starts, the offset is the text's end, after any spaces.
- In words, an empty part, as in `fourteen,, Bravo Foxtrot` or `fourteen, .`, is wrong and not missing. It's refused at the comma or full stop that ends it.
- In words, a hyphen has no spaces beside it, and `X-ray` needs its hyphen.
- Tabs and line ends count as spaces, and no other character does. Only words have other separators.
- Shortening to more pairs than a reference has leaves it as it is.
- Positions come back in whatever datum they went in with. None is converted.
