# Notes

## Rules that must always hold
1. The grid letters never include I or O.
2. A written reference has as many easting digits as northing digits.
3. Reading the plain text, the checked text or the plain words that the package writes for a reference gives back exactly that reference. Checked text reads back clean.
4. No text is accepted as both plain and checked.
5. A point's reference is in the zone that contains the point, and no cell reaches across a zone edge.
6. Decoding a reference, and encoding the result at the same precision, gives the same reference.
7. The position that comes back is within one cell of the position that was encoded, anywhere on Earth. A shortened reference gives the centre of a larger cell around the same place.
8. These mishaps never send a team somewhere else. The call is refused, or gives the caller's own reference, whole or shortened.
   - A call in any form is cut off.
   - A checked call has one slip, even if it's also cut off anywhere. Spaces aside, a slip is one wrong character, the two digits of the zone or a pair swapped, up to five characters in a row lost, or one group said twice running.
   - A checked call is broken off anywhere and started again, at least as far as its second grid letter.
9. An app can be released whichever of the package's calls it uses.

## Other rules
- A point on an edge belongs to the cell on its grid east or north. To allow for rounding, a point within about 10 nm of a cell's edge counts as on it. Exactly on an edge between two faces, it belongs to the one that cube.stet lists first.
- Longitudes 180 and -180 give the same reference, and so does every longitude at a pole.
- A zone is always two digits. `7 KD` is refused, since it may be what was heard of `37 KD`.
- A zone alone is refused, in all three forms.
- In plain text, anything but spaces after a fifth pair is refused as `too_many_pairs`, even if it isn't a pair.
- In checked text, a zone that's invalid or unfinished is refused at the offset of its first character. If the text ends before a part starts, the offset is the text's end, after any spaces.
- In words, an empty part, as in `fourteen,, Bravo Foxtrot` or `fourteen, .`, is wrong and not missing. It's refused at the comma or full stop that ends it.
- In words, a hyphen has no spaces beside it, and `X-ray` needs its hyphen.
- Tabs and line ends count as spaces, and no other character does. Only words have other separators.
