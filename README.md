# A Trail in a Link
A library for a Rust server that packs a suggested hike into a short code of letters and digits, and unpacks codes from strangers. It stores the differences between points, refers back to stretches that are exactly retraced, and drops the points that matter least until the code fits your limit.

## Use it
Build the crate, and add `stet_trail = { path = "dist/rust" }` to your dependencies.

    stet release trail.stet --lib rust -o dist/rust

```rust
use stet_trail::{decode, encode, Point, Stop};

fn main() -> Result<(), Box<dyn std::error::Error>> {
    let track = [(0, 0), (100, 240), (200, 400), (300, 290), (400, 0)].map(|(x, y)| Point { x, y });
    let stops = [Stop { at: 2, name: "summit".into() }];

    let encoded = encode(&track, &stops, 25)?;
    println!("{} is within {}", encoded.code, encoded.deviation); // becaL4YzFqGcFqRvbbgsummit is within 18

    let route = decode(&encoded.code, 100_000)?;
    assert_eq!(route.points[route.stops[0].at], track[2]);
    Ok(())
}
```
- **Points** are on a flat grid, with whole coordinates up to a billion either way. You choose the projection and the unit, such as UTM metres. The deviation is in that unit, rounded up.
- **A stop** names a point of the track by its index. Give stops in the track's order.
- **`encode`** fails with `EmptyTrack`, `MisplacedStop` or `TooLong { needed }`. The limit is on the code, so subtract the rest of your link. `TooLong` goes by the start, finish and stops alone, even in the rare case that the whole track folds into a shorter code than they do.
- **`decode`** takes the most points that you'll accept, since a few characters can hold millions of laps. Pass the size of the longest track that you'd encode. Escape a stop's name before you show it.

hosts/rust is a small caller. Once the crate is built:

    cd hosts/rust
    cargo run -q -- encode 90 < summit.txt
    cargo run -q -- decode https://trails.example/t/becaL4YzFqGcFqRvbbgsummit

Its tests run with `cargo test --release`. The format is described at the top of src/layout.stet and src/digits.stet.

## What's proved
- A code is never longer than the limit, and has only ASCII letters and digits.
- It decodes, if `max_points` is at least the track's size, to a route with the same start, finish and stops. The stops keep their order, names and exact coordinates.
- No point of the track is farther from that route than the reported deviation. The function that measures the deviation gives the least whole number that covers each point's distance to the leg that replaced it.
- A track that has a point, with its stops on it and in order, is refused exactly when the code for its start, finish and stops alone is over the limit.
- `decode` never panics or loops forever, whatever the text. A route that it returns has from 1 to `max_points` points, and its stops are on it and in order.

## What's only tested
- That the points which are dropped are those that matter least, that a track which fits comes back whole unless it's refused, and that retraced stretches make the code shorter.
- That a code which was cut short is refused, and that `decode` uses little memory on a hostile one.
- That `encode` finishes without a panic. Its indexes and arithmetic are checked at run time, and a failed check reaches Rust as an error.
- The exact characters of the format, and the Rust caller.

## Speed
With a limit of 2,000 characters, a hike of 5,000 points took 5 ms to encode, and one of a million took half a second. At worst the time grows with the points times the limit: a million points in a contrived zigzag took 11 s. So bound the size of the tracks that you accept.
