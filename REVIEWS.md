# Reviews

## 2027-01-07, at 432344b
**No bug found.** I called the built crate from Rust, and ran the small caller.

### What I tried
- 10,000 drawn tracks with laps, ties, shared stops, odd names and coordinates across the grid, at every limit below 170, with and without a tolerance. Stops, deviations and lengths agreed with a model in floats. A larger limit never gave a larger deviation, or lost a length.
- Recordings made from known paths, with a point every 10 and a signal good to 5, at 255 characters and a tolerance of 15. Ten shapes of 1 to 200 laps kept within 15. So that stops and turning back were covered too, I drew 4,800 more hikes, and none was off by more than 20.
- 1,000 hikes through the builds from before and after codes had a length. Both refused the same 239, and opened the old build's 761 links alike, with no length.
- Every change of one character in a code, short codes for a million laps, and 25,476,207 and 25,476,208 points from corner to corner. The first has a length and the second has none, as README.md allows.
- A million points in about a dozen shapes, and the caller with CRLF, blank lines, points off the grid and huge limits.

### Gaps, for the owner to decide
README.md or NOTES.md allows each of these, but they could hurt a user.

1. **A link with no room for its length can have a far worse route than it needs to.** This goes with the open question in NOTES.md. Take (0, 0), (900, 0) three times over, with stops named "hut" at indexes 2 and 3. At a limit of 23 or 24, it has no length and a deviation of 900. The whole track takes 22 characters without a length, and the build before lengths sent that, with a deviation of 0.
2. **One wrong character can change the length, or the route, with no warning.** `c7ffcaFqOpFqJkFqGcFqRvbcgsummit` is 904 long. Without its `7`, it opens as the same five points with a length of 5. Of the 12,078 ways to change one character in a code at a limit of 200, 5,843 still opened, 90 of them with another length. Having no checksum was settled before codes had a length.
3. **A rest can add more than the walk.** A walk of 5,000, and then 1,800 fixes that wander within 5 of one spot (half an hour, at one a second), has a length of 13,211. The ticket asks for that.
4. **Recorded laps get very poor if the tolerance is off, and only the deviation says so.** Fifty laps of a 1,000 by 600 oval, recorded as above, stray by 9 at 255 characters and a tolerance of 15. At a tolerance of 5 they stray by 303. At 0 or 1,000 they stray by 306, as three points in 19 characters.
5. **A straight diagonal is slow, and more so at a large limit.** The points (i, i / 2) took 22 s for a million at 2,000 characters, and 31 s with a tolerance of 15. README.md gives up to 11 s and 18 s, but the build before lengths was as slow here, and a winding walk took 0.8 s. With the machine busy, 100,000 such points took a minute at a limit of 100,000. A million points in a widening spiral took 20 s, and README.md doesn't name that shape. Having no time limit is settled.
6. **Doubling back on a straight path is lost, with a deviation of 0.** From 0 to 1,000, back to 200 and on to 1,200 becomes one leg, in 12 of 255 characters. This is settled, and the length of 2,800 now hints at it.

Also, the small caller prints stops that share a point as one name, so `bbcacabaabb`, with stops "a" and "b", prints `0 0 a b`. It can't make such a link itself, but a server can.
