//! Encodes a track with a stop partway along it, and checks the spec's promises of the answer.
use std::time::{Duration, Instant};
use stet_trail::{decode, encode, encode_recorded, Encoded, Point, Stop};

/// Calls `encode`, and checks the promises.
pub fn checked_encode(name: &str, track: &[Point], limit: usize) -> Encoded {
    let (encoded, time) = timed(|| encode(track, &[lunch(track)], limit).unwrap());
    report(name, track, &encoded, time);
    assert_keeps_promises(track, &lunch(track), limit, &encoded);
    encoded
}

/// Calls `encode_recorded`, and checks the promises. It also returns how long the call took.
pub fn checked_encode_recorded(
    name: &str,
    track: &[Point],
    limit: usize,
    tolerance: usize,
) -> (Encoded, Duration) {
    let (encoded, time) =
        timed(|| encode_recorded(track, &[lunch(track)], limit, tolerance).unwrap());
    report(name, track, &encoded, time);
    assert_keeps_promises(track, &lunch(track), limit, &encoded);
    (encoded, time)
}

fn lunch(track: &[Point]) -> Stop {
    Stop {
        at: track.len() / 3,
        name: "lunch".into(),
    }
}

fn timed<T>(work: impl FnOnce() -> T) -> (T, Duration) {
    let started = Instant::now();
    (work(), started.elapsed())
}

/// Prints a line that's shown if the test fails, or with `--nocapture`.
fn report(name: &str, track: &[Point], encoded: &Encoded, time: Duration) {
    println!(
        "{name}: kept {} of {} in {} characters, deviation {}, {time:.1?}",
        decode(&encoded.code, track.len()).unwrap().points.len(),
        track.len(),
        encoded.code.len(),
        encoded.deviation
    );
}

fn assert_keeps_promises(track: &[Point], stop: &Stop, limit: usize, encoded: &Encoded) {
    let code = &encoded.code;
    assert!(code.len() <= limit);
    assert!(code.bytes().all(|byte| byte.is_ascii_alphanumeric()));

    let route = decode(code, track.len()).unwrap();
    assert_eq!(route.points.first(), track.first());
    assert_eq!(route.points.last(), track.last());
    let [decoded_stop] = &route.stops[..] else {
        panic!("{:?}", route.stops)
    };
    assert_eq!(decoded_stop.name, stop.name);
    assert_eq!(route.points[decoded_stop.at], track[stop.at]);

    assert_is_length(route.length.unwrap(), track);
    assert_is_near_route(track, &route.points, encoded.deviation);
}

/// Whole units are added apart from fractions, since a float can't hold the largest sums closely.
fn assert_is_length(length: usize, track: &[Point]) {
    let (mut units, mut fractions) = (0, 0.0);
    for leg in track.windows(2) {
        let square = (leg[1].x - leg[0].x).pow(2) + (leg[1].y - leg[0].y).pow(2);
        let root = (square as f64).sqrt();
        let whole = root as i64;
        units += whole;
        fractions += (square - whole * whole) as f64 / (root + whole as f64).max(1.0);
    }
    let error = (length as i64 - units) as f64 - fractions;
    assert!(error.abs() <= 0.51, "{length} is off by {error}");
}

/// Each point has to be near a leg that's no earlier than the last point's.
fn assert_is_near_route(track: &[Point], route: &[Point], deviation: usize) {
    let mut leg = 0;
    for point in track {
        while !is_near_leg(point, &route[leg], &route[leg + 1], deviation) {
            leg += 1;
            assert!(leg + 1 < route.len(), "{point:?} is too far from the route");
        }
    }
}

fn is_near_leg(p: &Point, a: &Point, b: &Point, distance: usize) -> bool {
    let (leg_x, leg_y) = ((b.x - a.x) as f64, (b.y - a.y) as f64);
    let (x, y) = ((p.x - a.x) as f64, (p.y - a.y) as f64);
    let part = ((x * leg_x + y * leg_y) / (leg_x * leg_x + leg_y * leg_y).max(1.0)).clamp(0.0, 1.0);
    (x - part * leg_x).hypot(y - part * leg_y) <= distance as f64 + 1e-5
}
