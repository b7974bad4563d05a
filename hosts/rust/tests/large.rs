//! Tries the built library on tracks of a real size and beyond, and on hostile codes.
use std::f64::consts::PI;
use std::time::{Duration, Instant};
use stet_trail::stet::{Error, Limits};
use stet_trail::{decode, encode, encode_recorded, DecodeError, Encoded, Point, Stop};

const MILLION: usize = 1_000_000;

/// A repeatable source of random numbers.
struct Random(u64);

impl Random {
    fn below(&mut self, bound: usize) -> usize {
        self.0 = self.0.wrapping_mul(6364136223846793005).wrapping_add(1);
        (self.0 >> 33) as usize % bound
    }
}

/// A winding walk on a grid of metres, with a point about every three.
fn wander(size: usize) -> Vec<Point> {
    let mut random = Random(7);
    let (mut x, mut y, mut heading) = (465_000.0, 5_170_000.0, 0.0_f64);
    let step = |_| {
        heading += (random.below(201) as f64 - 100.0) / 500.0;
        x += 3.0 * heading.cos();
        y += 3.0 * heading.sin();
        Point {
            x: x as i64,
            y: y as i64,
        }
    };
    (0..size).map(step).collect()
}

fn there_and_back(way_out: &[Point]) -> Vec<Point> {
    way_out
        .iter()
        .chain(way_out.iter().rev().skip(1))
        .cloned()
        .collect()
}

fn is_near_leg(p: &Point, a: &Point, b: &Point, reach: usize) -> bool {
    let (leg_x, leg_y) = ((b.x - a.x) as f64, (b.y - a.y) as f64);
    let (x, y) = ((p.x - a.x) as f64, (p.y - a.y) as f64);
    let part = ((x * leg_x + y * leg_y) / (leg_x * leg_x + leg_y * leg_y).max(1.0)).clamp(0.0, 1.0);
    (x - part * leg_x).hypot(y - part * leg_y) <= reach as f64 + 1e-5
}

/// Whole units are added apart from fractions, since a float can't hold the largest sums closely.
fn assert_is_length(length: usize, track: &[Point]) {
    let (mut units, mut fractions) = (0, 0.0);
    for leg in track.windows(2) {
        let square = (leg[1].x - leg[0].x).pow(2) + (leg[1].y - leg[0].y).pow(2);
        let root = (square as f64).sqrt();
        let whole = root as i64;
        units += whole;
        fractions += (square - whole * whole) as f64 / (root + whole as f64).max(1.0);
    }
    let error = (length as i64 - units) as f64 - fractions;
    assert!(error.abs() <= 0.51, "{length} is off by {error}");
}

fn encode_and_check(name: &str, track: &[Point], limit: usize) -> Encoded {
    let encode = |stops: &[Stop]| encode(track, stops, limit).unwrap();
    time_and_check(name, track, limit, encode).0
}

/// Encodes a track with a stop partway along it, and checks the spec's promises.
fn time_and_check(
    name: &str,
    track: &[Point],
    limit: usize,
    encode: impl Fn(&[Stop]) -> Encoded,
) -> (Encoded, Duration) {
    let stops = [Stop {
        at: track.len() / 3,
        name: "lunch".into(),
    }];
    let started = Instant::now();
    let encoded = encode(&stops);
    let time = started.elapsed();
    let route = decode(&encoded.code, track.len()).unwrap();
    let (size, points) = (encoded.code.len(), &route.points);
    println!(
        "{name}: kept {} of {} in {size} characters, deviation {}, {time:.1?}",
        points.len(),
        track.len(),
        encoded.deviation
    );

    assert!(
        size <= limit
            && encoded
                .code
                .bytes()
                .all(|byte| byte.is_ascii_alphanumeric())
    );
    assert_eq!(
        (points.first(), points.last()),
        (track.first(), track.last())
    );
    let [stop] = &route.stops[..] else {
        panic!("{:?}", route.stops)
    };
    assert_eq!(
        (stop.name.as_str(), &points[stop.at]),
        ("lunch", &track[stops[0].at])
    );

    assert_is_length(route.length.unwrap(), track);

    // Each point is near a leg that's no earlier than the last point's.
    let mut leg = 0;
    for point in track {
        while !is_near_leg(point, &points[leg], &points[leg + 1], encoded.deviation) {
            leg += 1;
            assert!(
                leg + 1 < points.len(),
                "{point:?} is too far from the route"
            );
        }
    }
    (encoded, time)
}

#[test]
fn a_day_hike_uses_its_room() {
    let track = wander(5_000);
    let mut last_deviation = usize::MAX;
    for limit in [50, 100, 200, 500, 2_000] {
        let encoded = encode_and_check("day hike", &track, limit);
        // A point takes up to six characters here, and some only help as one of a pair.
        assert!(limit - encoded.code.len() < 12);
        assert!(encoded.deviation < last_deviation);
        last_deviation = encoded.deviation;
    }
}

#[test]
fn the_way_back_and_further_laps_are_nearly_free() {
    let track = wander(5_000);
    let once = encode_and_check("one way", &track, 300).deviation;
    assert!(encode_and_check("both ways", &there_and_back(&track), 320).deviation <= once);
    let laps: Vec<Point> = track.iter().cycle().take(MILLION).cloned().collect();
    assert!(encode_and_check("200 laps", &laps, 340).deviation <= once);
}

#[test]
fn a_million_points() {
    let track = wander(MILLION);
    encode_and_check("long walk", &track, 2_000);
    encode_and_check("long walk", &track, 200_000);
    assert_eq!(
        encode_and_check("long walk", &track, 3 * MILLION).deviation,
        0
    );
}

#[test]
fn a_million_points_in_awkward_shapes() {
    let mut random = Random(1);
    let mut scatter = |width: usize| -> Vec<Point> {
        let mut coordinate = || random.below(width) as i64 - width as i64 / 2;
        (0..MILLION)
            .map(|_| Point {
                x: coordinate(),
                y: coordinate(),
            })
            .collect()
    };
    encode_and_check("standing still", &scatter(1), 2_000);
    encode_and_check("jitter", &scatter(4), 2_000);
    encode_and_check("whole grid", &scatter(2_000_000_001), 2_000);

    // The farthest point is always next to an end of its leg, which is the ranking's worst case.
    let zigzag: Vec<Point> = (0..MILLION as i64)
        .map(|i| Point { x: i, y: i % 2 * i })
        .collect();
    encode_and_check("widening zigzag", &zigzag, 2_000);
}

/// Moves each point by up to 3 in each coordinate, so that no pass repeats another.
fn recorded(track: &[Point]) -> Vec<Point> {
    let mut random = Random(3);
    let mut error = || random.below(7) as i64 - 3;
    let record = |point: &Point| Point {
        x: point.x + error(),
        y: point.y + error(),
    };
    track.iter().map(record).collect()
}

/// Laps of an oval of about 400, with a little over 130 points in each.
fn running_track(size: usize) -> Vec<Point> {
    let point = |i| Point {
        x: (80.0 * (i as f64 / 21.0).cos()) as i64,
        y: (40.0 * (i as f64 / 21.0).sin()) as i64,
    };
    (0..size).map(point).collect()
}

/// Laps of a three-leaf clover, which crosses itself in the middle, with about 331 points in each.
fn clover(size: usize) -> Vec<Point> {
    let point = |i| {
        let angle = PI * i as f64 / 331.3;
        let radius = 500.0 * (3.0 * angle).sin();
        Point {
            x: (radius * angle.cos()) as i64,
            y: (radius * angle.sin()) as i64,
        }
    };
    (0..size).map(point).collect()
}

/// Records a track, and returns its deviation at 2,000 characters without and with a tolerance.
fn record_and_check(name: &str, planned: &[Point], time_allowed: Duration) -> (usize, usize) {
    let track = recorded(planned);
    let encode_it = |stops: &[Stop]| encode_recorded(&track, stops, 2_000, 15).unwrap();
    let (encoded, time) = time_and_check(name, &track, 2_000, encode_it);
    assert!(time < time_allowed, "{name} took {time:.1?}");
    let without = encode_and_check(name, &track, 2_000).deviation;
    (without, encoded.deviation)
}

#[test]
fn a_recorded_day_hike_takes_under_a_quarter_of_a_second() {
    for track in [there_and_back(&wander(2_500)), running_track(5_000)] {
        let (without, with) = record_and_check("recorded", &track, Duration::from_millis(250));
        assert!(with <= without);
    }
}

#[test]
fn a_million_recorded_points_fold_in_under_15_seconds() {
    let time_allowed = Duration::from_secs(15);
    let track = there_and_back(&wander(MILLION / 2));
    let (without, with) = record_and_check("recorded both ways", &track, time_allowed);
    assert!(3 * with < 2 * without);

    let (without, with) = record_and_check("recorded laps", &running_track(MILLION), time_allowed);
    assert!(with <= 15 && without > 15);

    let (without, with) = record_and_check("recorded clover", &clover(MILLION), time_allowed);
    assert!(with <= 30 && without > 30);
}

#[test]
fn a_damaged_code_gives_a_route_or_a_refusal_in_bounded_memory() {
    let code = encode_and_check("sample", &there_and_back(&wander(500)), 120).code;
    let mut random = Random(2);
    for _ in 0..200_000 {
        let mut damaged = code.clone();
        for _ in 0..=random.below(3) {
            let at = random.below(damaged.len());
            let patch = ["", "a", "b", "4", "9", "Z", "999999", "aba", "-"][random.below(9)];
            damaged.replace_range(at..at + random.below(2), patch);
        }
        match Limits::new()
            .memory(1 << 20)
            .run(|| decode(&damaged, 1_000))
        {
            Ok(route) => assert!(
                (1..=1_000).contains(&route.points.len())
                    && route.stops.iter().all(|stop| stop.at < route.points.len())
            ),
            Err(Error::Failed(_)) => {}
            Err(error) => panic!("{damaged}: {error}"),
        }
    }
}

#[test]
fn a_code_for_billions_of_laps_is_refused_before_they_are_made() {
    let outcome = Limits::new()
        .memory(1 << 20)
        .run(|| decode("bccaab9999999aa", MILLION));
    assert!(matches!(
        outcome,
        Err(Error::Failed(DecodeError::TooManyPoints(MILLION)))
    ));
}

/// The most memory that README.md says `decode` takes. The last term is there because a build may
/// give each of its six lists up to 4 KB before the loop that fills it.
fn promised_memory(code: &str, max_points: usize) -> Limits {
    Limits::new().memory((224 * code.len() + 64 * max_points + 25 * 1024) as u64)
}

#[test]
fn no_room_is_made_for_a_count_that_lies() {
    // These promise about a million moves, stops and letters.
    for code in ["b999a", "bbca999a", "bbcaba999a"] {
        let outcome = promised_memory(code, 1).run(|| decode(code, 1));
        assert!(
            matches!(outcome, Err(Error::Failed(DecodeError::CutShort))),
            "{code}: {outcome:?}"
        );
    }
}

#[test]
fn the_hungriest_codes_decode_within_the_promised_memory() {
    // A list has the most room to spare just after it has doubled.
    let many = (1 << 16) + 1;
    let here = Point { x: 0, y: 0 };
    let stop = |name: &str| Stop {
        at: 0,
        name: name.into(),
    };
    let line = (0..many as i64).map(|x| Point { x, y: 0 }).collect();
    let hikes = [
        (vec![here.clone(); many], vec![]),
        (line, vec![]),
        (vec![here.clone()], vec![stop(""); many]),
        (vec![here.clone()], vec![stop("a"); many]),
        (vec![here], vec![stop(&"a".repeat(many))]),
    ];
    for (track, stops) in hikes {
        let code = encode(&track, &stops, MILLION).unwrap().code;
        let route = promised_memory(&code, track.len())
            .run(|| decode(&code, track.len()))
            .unwrap();
        assert!(route.points == track && route.stops == stops);
    }
}
