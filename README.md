# A Trail in a Link
This library lets a hiker suggest a route by pasting one short link into a chat. A Rust server gives it a track, some named stops and a limit, and gets back a code of letters and digits that fits the limit. The library also turns a code from a stranger back into a route, safely.

To make a hike fit, it stores the differences between points, folds retraced stretches by referring back to them, and drops the points that matter least. The start, the finish and the stops always stay. It reports the **deviation**, and no point of the track is farther than that from the route in the link.

## Make a link and open it
Build the crate from the project's top, and go to hosts/rust, which holds a small caller.

```sh
stet release trail.stet --lib rust -o dist/rust
cd hosts/rust
```

The build ends with `release: passed.` Now put summit.txt, a hike of 21 points, in a link of at most 90 characters, and open that link.

```console
$ cargo run -q -- encode 90 < summit.txt
https://trails.example/t/cBU0h9FWcKFBSmJcRwPqA3DsEzEhVsHoEzbcfdaicar0parkdelakefgsummit
worst deviation: 56
$ cargo run -q -- decode https://trails.example/t/cBU0h9FWcKFBSmJcRwPqA3DsEzEhVsHoEzbcfdaicar0parkdelakefgsummit
465000 5170000 car park
465155 5170290
465410 5170320
465480 5170410 lake
465560 5170760
465690 5170850 summit
465560 5170760
465480 5170410
465410 5170320
465155 5170290
465000 5170000
length: 2599
```

## Call it from Rust
Add the crate to your dependencies by its path, as hosts/rust/Cargo.toml does with `stet_trail = { path = "../../dist/rust" }`.

```rust
use stet_trail::{decode, encode, Point, Stop};

fn main() -> Result<(), Box<dyn std::error::Error>> {
    let track = [(0, 0), (100, 240), (200, 400), (300, 290), (400, 0)].map(|(x, y)| Point { x, y });
    let stops = [Stop { at: 2, name: "summit".into() }];

    let encoded = encode(&track, &stops, 27)?;
    println!("{} is within {}", encoded.code, encoded.deviation);

    let route = decode(&encoded.code, 100_000)?;
    assert_eq!(route.points[route.stops[0].at], track[2]);
    assert_eq!(route.length, Some(904));
    Ok(())
}
```

That prints `c7fecaL4YzFqGcFqRvbbgsummit is within 18`.

- **Points** are on a flat grid, with whole coordinates up to a billion either way. You choose the projection and the unit, such as UTM metres. The deviation is in that unit, rounded up. There's no elevation or time.
- **A stop** names a point of the track by its index. Give stops in the track's order.
- **A name** counts toward the limit. A space or a letter from a to z takes one character, but a Cyrillic or Chinese name takes about three characters a letter. So "summit hut" takes 10, and "Вершина" takes 21.
- **`encode`** fails with `EmptyTrack`, `MisplacedStop` or `TooLong { needed }`. The limit is on the code, so subtract the rest of your link.
- **`decode`** takes the most points that you'll accept, since a few characters can hold millions of laps. Pass the size of the longest track that you'd encode. Escape a stop's name before you show it.

## Recorded hikes
A recording never repeats itself exactly, so `encode` can't fold its way back or its laps. `encode_recorded(&track, &stops, limit, tolerance)` can. The **tolerance** is how far apart two passes may be and still count as one path, in units of the grid.

The small caller takes a tolerance after the limit. laps.txt has the corners of three laps, which differ by a few units each time round. Without a tolerance the laps don't fit, and with one of 15 they all do.

```console
$ cargo run -q -- encode 70 < laps.txt
https://trails.example/t/cF5hgcaAG4LwAG1SxAG0AAnAG3AAcfAAha
worst deviation: 448
$ cargo run -q -- encode 70 15 < laps.txt
https://trails.example/t/cF5hicaAG2alL2SifeSrSmaagmhAAna
worst deviation: 7
```

With a tolerance, a point may be replaced by a **stand-in**, which is another of the track's points, no farther from it than the tolerance. The start, the finish and the stops never are. The deviation covers those moves too, and `decode` opens the code like any other. Stand-ins can fold passes in either direction, over many laps or part of a hike, on both sides of a stop, and where a path crosses itself.

**To choose a tolerance,** take the widest gap that you expect between two recordings of one path, and add half the distance between a recording's points. For example, 15 suits a grid of metres, a signal that's good to 5, and a point every 10.
- Passes are matched point to point, so those recorded more sparsely than the tolerance needn't fold.
- Keep it well under the width of a lap, and under the gap between paths that run side by side, such as switchbacks or a river's two banks. Those may be merged, and with many laps they may spoil the fold.
- Paths that cross or touch have no gap, so don't lower the tolerance for them.
- A larger tolerance needn't give a smaller deviation. But none gives a larger one than `encode` does, and with room to spare you'll often get `encode`'s answer.

**Not every recording folds.** Where a path crosses or nears itself, a few laps may still get other points than the rest. Each of those costs characters, so with many laps the route can stray by hundreds. We drew loops that cross themselves, recorded them with a signal that's good to 5 and a point about every 10, and encoded them in 255 characters with a tolerance of 15. None of 900 strayed by over 30 at 20 laps, 4 of 2,400 did at 100 laps, and 7 of 300 at 1,000.

So **if laps come back with a deviation of over twice the tolerance,** encode them again with a few other tolerances, such as 12, 20 and 25 in place of 15, and keep the answer with the least deviation. That mended all of those. If it doesn't, raise the limit or send fewer laps.

## How long the hike is
Show `route.length`, since the decoded points may measure much less than the hike. It's the sum of the straight distances between neighbouring points of the track as given, in units of the grid, whatever was dropped, moved or folded. Every pass counts. So does a signal that wanders during a rest, so clean the track first if you don't want that.
- The sum is rounded once, to the nearest whole number. Within a hundredth of a half, it may go either way. That holds for up to 42 million points. Beyond that, the sum may fall short by another hundredth for each further 42 million.
- It counts toward the limit, and points that may be dropped give way to it. A length under 900,000 adds four characters at most.
- `decode` gives what the code holds, and never checks it against the route. So a stranger's link can claim any length.
- Encoding a decoded route again gives that route's length, and not the hike's. The 11 points in the first example would get a length of 2433, in place of 2599. So keep the original track if you'll need to encode it again.

The length is `None`, which isn't the same as 0, only in these cases:
- The link was made before codes had a length. It opens as it always did.
- The start, the finish and the stops fit the limit, but leave no room for the length. See "Tight links" below.
- The length is over 2^56, which takes more than 25 million points, even from corner to corner of the grid.

A code begins with its version, so a decoder from before codes had a length refuses one that has it, as `UnknownVersion`.

## Tight links
A hike is refused as `TooLong` when its start, finish and stops alone won't fit, and `needed` is how many characters they take. That leaves out the hike's length. It goes by those points even where the whole track folds into a shorter code than they do.

If they fit, but leave no room for the length, the link has just those points. For a length under 900,000, a limit of `needed` plus four always has room.

The exception is a track that takes no more room than those points do. It's kept whole at every limit that accepts it, and lacks a length only if there's no room for one beside the whole track.

## The small caller
Its limit covers the whole link, and it refuses a limit or a tolerance over 2^56. A hike has a line for each point: `X Y`, or `X Y NAME` for a stop.
- A line ends in LF, CRLF or a lone CR. Blank lines are skipped, though they count in a message's line number.
- Any run of spaces or tabs parts X, Y and the name. Those inside a name are kept.
- There's no elevation, and a height can't be told from a name. So a hike of two or more points is refused if every point has a name whose first word is a number: digits, with an optional minus sign and an optional decimal part, as in `1200` or `-3.5`.

`decode` prints a point once for each of its stops, in order. In a name, it prints U+FFFD for a control code, and for a mark that breaks the line or sets its direction: U+061C, U+200E, U+200F, U+2028 to U+202E and U+2066 to U+2069. The library gives every name back exactly.

If a link has a length, `decode` prints `length: N` on standard error, so that its output is still a hike.

## What's proved
These hold for both `encode` and `encode_recorded`, with every track, list of stops, limit and tolerance:
- A call never panics or loops forever.
- A code is never longer than the limit, and has only ASCII letters and digits.
- A code decodes, if `max_points` is at least the track's size. One that has lost any number of characters from its end is refused as `CutShort`.
- The route has the start, the finish and each stop, exactly where they were. The stops keep their order and names, and one on the way back stays on the way back.
- No point of the track is farther from the route than the reported deviation. That's the least whole number that covers each dropped point's distance to the leg that replaced it, and each moved point's distance to its stand-in.
- An empty track is refused, and so is one with a stop that's off it or out of order. The error names the first such stop.
- Any other track is refused exactly when the code for just its start, finish and stops is over the limit. That code leaves out the hike's length, and `needed` is how many characters it takes.
- A track that isn't refused comes back whole, with nothing moved, if all of it fits the limit along with the hike's length.
- So does one whose code is no longer than that of its start, finish and stops, leaving the length out of both. Its deviation is 0, and it has its length exactly when that fits beside the whole track.

These hold for the route's other points:
- With `encode`, they're the track's own points, in the track's order.
- With `encode_recorded`, each stands for one of the track's points, in the track's order. It's that point, or another of the track's that's within the tolerance of it.
- `encode_recorded` gives the same answer as `encode`, unless the tolerance is over 0 and its deviation is smaller.

These hold for the hike's length, with both ways to encode:
- For a track of up to 42 million points, a decoded length is within 0.51 of the true length of the whole track.
- For a track of up to 25 million points, a link has a length whenever the start, the finish, the stops and the length fit the limit.

These hold for `decode`, whatever the text:
- It never panics or loops forever. A route that it returns has from 1 to `max_points` points, and its stops are on it and in order.
- It never gives a length for a link that was made before codes had one. That such a link still opens to the same route is only tested.
- It never holds more than `max_points` points, even on the way to a refusal. Its other lists, such as the stops and their names, grow only in proportion to the code's size.

## Where the proofs stop
- They don't say that a route is a good one. Where the whole track doesn't fit, a route of just the start, the finish and the stops would meet them, if it reported its true deviation.
- "Fits" goes by the codes that this library writes. Nothing proves that those are short.
- They suppose that memory doesn't run out, and set no limit on how long a call takes, or on the memory that encoding takes.
- The limits on `decode` count the items in its lists, and not their bytes or spare room. They grow with the code, so bound the size of the links that you accept.
- Where a track comes back to a place, or a stand-in is near several points, a route may match the track in more than one way. The deviation is the least for one such match, and another may give a smaller one.
- A code has no checksum. One that was changed in any other way than losing its end may decode to another route, or another length.
- They cover coordinates on the grid, and a limit, a tolerance, a `max_points` or a stop's index of up to 2^56. Those are checked on every call from Rust, and anything else, such as a limit of `usize::MAX`, comes back as `Error::Call`.

## What's only tested
- The room in a link is put to use, and the points which are dropped are those that matter least. Tracks that never come back to a place are compared with a plain model, and the rest have examples.
- A larger limit never gives a larger deviation or takes a length away, with no tolerance or at any one tolerance.
- A tolerance can help. Examples and drawn laps show recorded passes folding in either direction, whole or in part, on both sides of a stop, and over a hundred laps of a path that crosses itself.
- Retraced stretches make the code shorter, and the latest 32 visits are searched for them. Folding is compared with a plain model too.
- The format keeps its exact characters, so codes which were already sent keep their meaning.
- A length under 900,000 adds four characters at most. A link with no room for its length has only the start, the finish and the stops, unless the whole track takes no more.
- `decode` takes at most 224 bytes for each byte of the code, plus 64 times `max_points`, plus 25 KB. That's under 7 MB for 2,000 characters and 100,000 points. The route that Rust gets is a copy on top of that.
- The small caller reads and prints hikes as this page says.

## Speed
With a limit of 2,000 characters, a hike of 5,000 points took 5 ms to encode, and one of a million took half a second. At worst the time grows with the points times the limit: a million points took 4 to 11 s where they jittered in one spot, looped from one place, or made even switchbacks or one long diagonal. A widening spiral is slow too, and took up to 20 s. So bound the size of the tracks that you accept. Measuring the length takes about 40 ms for a million points.

`encode_recorded` calls `encode` first, so it's never faster. With the same limit and a tolerance of 15, a recorded hike of 5,000 points took under 10 ms. One of a million took 0.7 s out and back, and 3 to 7 s in laps, where short laps are the slowest. The slower shapes are those above, and a zigzag that keeps widening: a million points took 8 s in even switchbacks, 11 to 14 s in that zigzag or along one diagonal, and up to 25 s jittering in one spot.

## Working on the code
- trail.stet has the three exports with their claims, and the rule for tight links.
- src/ has a module for each job, most with their tests beside them, and src/proofs/ has their lemmas. The format is described at the top of src/layout.stet and src/digits.stet.
- test/ has the tests of the exports, by topic, and a script that runs the Rust tests in hosts/rust/tests/.

To check a change, run `stet prove --thorough` and then `stet test --thorough --scripts`, from the project's top.
