# Notes

## Open questions about the spec
- **What is the grid?** The spec doesn't say. Here it's flat, with whole coordinates from -1,000,000,000 to 1,000,000,000, so that distances are exact. The server projects its maps onto it and chooses the unit. There's no elevation or time.
- **How is a stop placed?** Here it names one of the track's points by index, since coordinates alone can't say whether a stop is on the way out or the way back.
- **Which distance is the worst deviation?** Here each dropped point is measured to the leg that replaced it, and not to whichever leg happens to be nearest. That's never smaller, so the spec's bound holds, and a dropped lap of a loop doesn't pass as no loss. But laps that differ a little, as recorded ones do, can't fold, and each needs points of its own. At 200 characters, one lap of a 1,000 by 600 oval strays by 5, and twenty by 314, with the route cutting across it. Measuring to the nearest leg would let one good lap stand for them all.
- **Does doubling back along a straight path matter?** Here only distance from the leg does. A walk from 0 to 900, back to 100 and on to 1,000 along one line, if it doesn't fit whole, becomes one leg with a deviation of 0, even with room for its turns. The spec's bound holds, but the hike looks 1,600 shorter. A stop at each turn keeps them.
- **Should a code have a checksum?** The spec doesn't ask for one, and there's none. In a code of 200 characters, about half of all the ways to change one character, or to lose one from the middle, decode to another route. Three more characters would catch nearly all of those, but they'd need a new version.
- **Does `encode` need a time limit?** It has none, and README.md leaves it to the server to bound a track's size. Slow shapes take about 10 s for a million points at 2,000 characters, and more at a larger limit.
- **What if the whole track fits, but its required points alone don't?** That can happen where the whole track folds and they don't. The spec says to refuse, so the refusal wins, though a code within the limit exists. (0,0), (900,0) three times over, with stops named "hut" at indexes 2 and 3, takes 22 characters whole, and is refused at a limit of 22 as needing 23.

## Rules that must always hold
1. My link is never longer than the limit, and holds nothing that a chat would mangle.
2. Whoever opens my link gets my start, my finish and my named stops, in order, exactly where I put them.
3. No point of my track is farther from the route that they see than the deviation I was told.
4. My hike is refused for length when its start, finish and stops alone won't fit, and only then.
5. No link that a stranger sends can crash the server, hang it or fill its memory.
6. A link that was cut short is refused, and never shown as a shorter hike.

## Other rules
- A track whose whole code is no longer than the limit is kept whole, with its repeated points, unless rule 4 refuses it. In a track that doesn't fit, points that lie on their leg are dropped, and a pause keeps one point, even if that leaves room.
- A point is left out, even with room for it, if it would make the deviation worse and the points that would mend that don't fit. So a code may be well under its limit.
- The choice of points is greedy, so another choice of the same length may have a smaller deviation. But a larger limit never gives a larger deviation.
- A stretch folds if it repeats earlier points exactly, in either direction, and the reference is shorter than its steps. Only the latest 32 visits to its first point are searched.
- Names count toward the limit, and are never shortened. Any text is a name, even an empty one, and several stops may share a point.
- A track of one point is a hike. Stops that are out of order are refused, and not sorted.
- A code begins with its version, and codes that were already sent have to keep their meaning.
