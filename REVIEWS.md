# Reviews

## 2027-01-07, at 432344b
**No bug found.** I called the built crate from Rust, and ran the small caller.

### What I tried
- 10,000 drawn tracks with laps, ties, shared stops, odd names and coordinates across the grid, at every limit below 170, with and without a tolerance. Stops, deviations and lengths agreed with a model in floats. A larger limit never gave a larger deviation, or lost a length.
- Recordings made from known paths, with a point every 10 and a signal good to 5, at 255 characters and a tolerance of 15. Ten shapes of 1 to 200 laps kept within 15. So that stops and turning back were covered too, I drew 4,800 more hikes, and none was off by more than 20.
- 1,000 hikes through the builds from before and after codes had a length. Both refused the same 239, and opened the old build's 761 links alike, with no length.
- Every change of one character in a code, short codes for a million laps, and 25,476,207 and 25,476,208 points from corner to corner. The first has a length and the second has none, as README.md allows.
- A million points in about a dozen shapes, and the caller with CRLF, blank lines, points off the grid and huge limits.

### Gaps, for the owner to decide
README.md or NOTES.md allows each of these, but they could hurt a user.

1. **A link with no room for its length can have a far worse route than it needs to.** This goes with the open question in NOTES.md. Take (0, 0), (900, 0) three times over, with stops named "hut" at indexes 2 and 3. At a limit of 23 or 24, it has no length and a deviation of 900. The whole track takes 22 characters without a length, and the build before lengths sent that, with a deviation of 0.
2. **One wrong character can change the length, or the route, with no warning.** `c7ffcaFqOpFqJkFqGcFqRvbcgsummit` is 904 long. Without its `7`, it opens as the same five points with a length of 5. Of the 12,078 ways to change one character in a code at a limit of 200, 5,843 still opened, 90 of them with another length. Having no checksum was settled before codes had a length.
3. **A rest can add more than the walk.** A walk of 5,000, and then 1,800 fixes that wander within 5 of one spot (half an hour, at one a second), has a length of 13,211. The ticket asks for that.
4. **Recorded laps get very poor if the tolerance is off, and only the deviation says so.** Fifty laps of a 1,000 by 600 oval, recorded as above, stray by 9 at 255 characters and a tolerance of 15. At a tolerance of 5 they stray by 303. At 0 or 1,000 they stray by 306, as three points in 19 characters.
5. **A straight diagonal is slow, and more so at a large limit.** The points (i, i / 2) took 22 s for a million at 2,000 characters, and 31 s with a tolerance of 15. README.md gives up to 11 s and 18 s, but the build before lengths was as slow here, and a winding walk took 0.8 s. With the machine busy, 100,000 such points took a minute at a limit of 100,000. A million points in a widening spiral took 20 s, and README.md doesn't name that shape. Having no time limit is settled.
6. **Doubling back on a straight path is lost, with a deviation of 0.** From 0 to 1,000, back to 200 and on to 1,200 becomes one leg, in 12 of 255 characters. This is settled, and the length of 2,800 now hints at it.

Also, the small caller prints stops that share a point as one name, so `bbcacabaabb`, with stops "a" and "b", prints `0 0 a b`. It can't make such a link itself, but a server can.

## 2027-01-07, a second review, at d257218
**No bug found.** Gap 7 comes nearest to one. I called the release crate from Rust, and ran the small caller.

### What I tried
- As a server would: 16 threads at once on 64 KB stacks, 40,000 short-lived threads, and calls that were refused or stopped by a memory limit. The threads got the same answers as one alone, and memory stayed at about 8 MB. A name made of every Unicode character came back whole.
- 9,000 planned routes made from known corners, with up to 61 laps and with ways back. All but 254 were exact when given two characters more than their corners take. The rest needed up to 22% more room.
- Recordings that the first review didn't name: rests, a point every 1.4, a changing pace, a signal that drifts or jumps, a cut corner, a walk to the start, a stop on every lap and a grid of centimetres. At 255 characters and a tolerance of 15, up to 1,000 laps of nine shapes kept within 28. A tenth shape didn't, so I drew thousands more laps that touch or cross themselves (gap 7).
- 2,028 drawn tracks with up to 30 stops, at limits from 170 to 899 and tolerances from 0 to 2^56. A larger limit never gave a larger deviation.
- A million points as laps, a shuttle, a winding walk and a walk with long camps, changing the tolerance and adding 200 stops. At 2,000 characters none took over 7 s, and the whole run peaked at 240 MB.
- The caller with its own output, other kinds of track file, and a link that had gained punctuation, been doubled or changed case. It refused each such link.

### More gaps, for the owner to decide
7. **Many recorded laps of a path that crosses or nearly touches itself may not fold, even at the tolerance that README.md suggests.** This prints 100 laps of a three-leaf clover, with a signal good to 3 and points 5 to 14 apart:

   ```python
   from math import *
   for j in range(33131):
       a = pi * j / 331.3; r = 500 * sin(3 * a)
       print(round(r * cos(a) + 3 * sin(j * j)), round(r * sin(a) + 3 * cos(j * j)))
   ```

   `encode 280 15` gives a deviation of 253, where tolerances of 10, 12 and 20 give 10, 11 and 20. On other recordings of that clover it's 10, 12 or 20 that fails, so none of them is safe. At 120 characters, 100 laps through six drawn corners strayed by over 60 in 38 of 400 cases. Each had a corner within 24 of another leg, and often more than 15 from it. I saw nothing like this at 20 laps or fewer.

   NOTES.md says that stand-ins fold any number of laps. I don't count this as a bug, because the deviation reports the loss, and README.md warns that nearby paths may spoil the fold of many laps. But its advice, to keep the tolerance under the gap between them, can't be followed at a crossing, and isn't enough at a gap of 20. A server can try a few tolerances, and keep the best.
8. **Sharing a decoded route again shortens the hike.** `encode 90` of summit.txt has a length of 2,599 and a deviation of 56. Decode that link and encode its points, and the new link has the same route, a length of 2,433 and a deviation of 0. That follows the rule, since the track as given is now the route. But a server that lets a friend rename a stop has no way to keep the length.
9. **Names in other scripts take much more room.** "summit hut" takes 10 characters, but the seven letters of "Вершина" take 21. So such hikes are refused sooner, and README.md doesn't say so.
10. **The small caller takes some other files for a hike, with no warning.** With lines of `X Y ELEVATION`, every point becomes a stop named by its height. With lines that end in a lone CR, and a name on the first, the whole file becomes that name, on a hike of one point. And `decode` replaces control codes in a stranger's name, but prints U+202E, which can reverse the text after it.
