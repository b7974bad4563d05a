# Notes

## Rules that must always hold
1. My link is never longer than the limit, and holds nothing that a chat would mangle.
2. Whoever opens my link gets my start, my finish and my named stops, in order, exactly where I put them, at any tolerance.
3. No point of my track, on any pass, is farther from the route that they see than the deviation I was told, whether it was moved or dropped.
4. My hike is refused as too long when its start, finish and stops alone won't fit, and only then. It's never refused for want of room for its length.
5. No link that a stranger sends can crash the server, hang it or fill its memory.
6. A link that was cut short is refused, and never shown as a shorter hike.
7. No point that my friends see was moved farther than the tolerance.
8. Allowing a tolerance never gives me a larger deviation, or a refusal that I wouldn't have had.
9. A length that my friends see is that of my whole track, whatever was dropped, moved or folded.
10. A link that I've already sent keeps its meaning. If it had no length, none is made up for it.
11. At one tolerance, a larger limit never gives me a larger deviation, and never takes my link's length away.
12. The small caller prints each stop on its own line, and never a control code or direction mark from its name.

## Other rules
- A track of one point is a hike.
- Names are never shortened. Any text is a name, even an empty one, and several stops may share a point.
- Only a dropped point's distance from its own leg counts. So losing a lap is a loss, even if another lap runs beside it. But doubling back within one straight leg can be lost with a deviation of 0, even with room for its turns. A stop at each turn keeps them.
- Unless a track is kept whole, points that lie on their leg are dropped, and a pause keeps one point, even if that leaves room.
- A point is left out, even with room for it, if it would make the deviation worse and the points that would mend that don't fit. So a code may be well under its limit.
- The choice of points is greedy, so another choice that takes as many characters may have a smaller deviation.
- A stretch folds if it repeats earlier points exactly, in either direction, from one of the latest 32 visits to its first point, and the reference is shorter than its steps.
- In the small caller's rule for heights, a decimal part is a point with digits on both sides, so `5.`, `.5`, `+5` and `1e3` are names.
