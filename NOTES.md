# Notes

## Rules that must always hold
1. My link is never longer than the limit, and holds nothing that a chat would mangle.
2. Whoever opens my link gets my start, my finish and my named stops, in order, exactly where I put them.
3. No point of my track is farther from the route that they see than the deviation I was told.
4. My hike is refused as too long when its start, finish and stops alone won't fit, and only then. It's never refused for want of room for its length.
5. No link that a stranger sends can crash the server, hang it or fill its memory.
6. A link that was cut short is refused, and never shown as a shorter hike.
7. No point that my friends see was moved farther than the tolerance, and my start, finish and stops weren't moved at all.
8. The deviation that I'm told covers every point of my track, on every pass, whether it was moved or dropped.
9. Allowing a tolerance never gives me a larger deviation, or a refusal that I wouldn't have had.
10. A length that my friends see is that of my whole track, whatever was dropped, moved or folded.
11. A link that I sent before opens as it did, and no length is made up for it.
12. At one tolerance, a larger limit never gives me a larger deviation, and never takes my link's length away.
13. The small caller prints each stop on its own line, and never a control code or direction mark from its name.

## Other rules
- There's no elevation or time.
- In the small caller's rule for heights, a decimal part is a point with digits on both sides, so `5.`, `.5`, `+5` and `1e3` are names.
- A dropped point is measured to the leg that replaced it, and not to whichever leg is nearest, so losing a lap counts as a loss. A point with a stand-in is measured to its stand-in.
- Only distance from the leg counts, so doubling back within one straight leg can be lost with a deviation of 0, even with room for its turns. A stop at each turn keeps them.
- A track whose whole code, with its length, is no longer than the limit is kept whole, with its repeated points, unless rule 4 refuses it. So is one whose code is no longer than that of its start, finish and stops, leaving the length out of both. Its link has a length exactly when that fits beside the whole track. In any other track, points that lie on their leg are dropped, and a pause keeps one point, even if that leaves room.
- A point is left out, even with room for it, if it would make the deviation worse and the points that would mend that don't fit. So a code may be well under its limit.
- The choice of points is greedy, so another choice of the same length may have a smaller deviation. A larger tolerance needn't give a smaller one.
- A stretch folds if it repeats earlier points exactly, in either direction, and the reference is shorter than its steps. Only the latest 32 visits to its first point are searched.
- With a tolerance, each point of the route stands for one point of the track, in order. It's that point, or a stand-in: another of the track's points, no farther from it than the tolerance. Nothing is averaged or invented.
- Stand-ins can fold passes in either direction, over many laps or part of a hike, on both sides of a stop, and where a path crosses itself. Not every recording folds: README.md gives the limits, under "Recorded hikes".
- The answer with a tolerance is the one without, to the character, unless its deviation is smaller. At a tolerance of 0 it always is.
- Names count toward the limit, and are never shortened. Any text is a name, even an empty one, and several stops may share a point.
- A hike's length is the sum of the straight distances between neighbouring points of the track as given, on every pass. It's rounded once, at the end, to the nearest whole number, and within a hundredth of a half it may go either way.
- The length counts toward the limit, and points that may be dropped give way to it. One under 900,000 adds four characters at most.
- Unless its track is kept whole, a link with no room for its length has just the start, the finish and the stops, even if another point would fit. That point would have to give way at a larger limit, which would then give a larger deviation.
- Decoding gives the length that the code holds, or says that there's none, which isn't 0. It never works one out from the route, or checks one against it.
- A track of one point is a hike. Stops that are out of order are refused, and not sorted.
- A code has no checksum. It begins with its version, and codes that were already sent have to keep their meaning.
