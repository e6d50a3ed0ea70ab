# Reviews

## 2027-01-07, at 27a5319
**No bug found.** The package was added to a separate program, and compared with models written afresh in Python.

- 355,000 positions, encoded and decoded: random ones, every whole degree, the poles, the 180th meridian, and points at and beside zone edges and cube corners. Each came back to the same reference and zone. Measured on the WGS 84 ellipsoid, none moved by over 0.88 of a cell's rough width. NaN, infinity and values out of range were refused.
- 200,000 plain, 200,000 checked and 400,000 spoken texts, whole, damaged or cut off, with odd spaces, stray punctuation and other scripts. Every answer, ending and offset matched.
- 200,000 references read back from their words, and their checked words were all refused.
- Checked calls with a part said twice, in every lettered square.
- Texts of 100 MB, which took 1.3 s at most. README.md's three examples print what it says.

### For the owner to decide
README.md and NOTES.md allow each of these, but each could hurt a user. The worst is first.

1. **A caller who starts a checked call again can be put in the wrong cell.** This isn't a slip, and README.md didn't name it. `14 AD 49 75`, said as `14 ADD 14 ADD 49A 75W`, is read as `14 AD 14`, 61 km away, because the second `14 A` passes as a group. That happens in 2,280 of the 55,296 lettered squares, or 1 in 24. The reading is doubtful, but it has a pair, so the demo asks again only from group 2. Given `75W`, it then logs `14 AD 14 75` as clean, "within 1000 m", and 59 km out. A whole call that's said twice gains a false last pair about as often: `14 ABP 49J 75T 14 ABP 49J 75T` gives `14 AB 49 75 14`, doubtful. Should a fresh start be noticed, or every doubtful call be asked for from the start?
2. **Asking again from a doubtful offset can keep the wrong group.** `14 BFY 49J 75T 80L`, heard as `14 BFY 48H 75T 80L`, gives `14 BF 48`, the next 10 km cell. The demo asks again from group 2, and gets the same answer however often the caller repeats it correctly. Asking from the start would cure this too.
3. **`forty.` and `forty,` are read as 40.** If a transcriber punctuates a call that dropped during `fourteen, Bravo Foxtrot, forty nine`, the answer is `14 BF 40`, 90 km out, with no warning. This is NOTES.md's second open question.
4. **A last pair of `forty` with nothing after it is refused,** though the ticket allows it: `fourteen, Bravo Foxtrot, forty` is a `bad_pair` at 25. That's 8 of the 100 pairs, when they're said that way. This is NOTES.md's first open question.
5. **Plain text and words have no check,** so these are read with no warning:
   - `14 BF 4782 9503`, with eastings first as on other grids, is 22 km from the place meant. Its groups of four would be enough to refuse it.
   - `14 BF 49 75 80` without its `49` is 50 km out.
   - A zone of `fourteen` heard as `forty` is 15,000 km out.
   - `14 BFY` without its F is `14 BY`, 1,800 km out, to `parse`. So are its words, to `parse_words`.
6. **Two wrong digits in a checked pair can be clean,** as README.md's table says. `14 BFY 57J 75T 80L` is 21 km from `14 BFY 49J 75T 80L`.
