//! Encodes long tracks, without a tolerance and then with one.
use crate::promises::{checked_encode, checked_encode_recorded};
use crate::tracks::{clover, recorded, running_track, there_and_back, wander, Random};
use crate::MILLION;
use std::time::Duration;
use stet_trail::Point;

/// A track's deviation at 2,000 characters. With a tolerance, it has to be encoded in time.
fn deviations_without_and_with_tolerance(
    name: &str,
    track: &[Point],
    time_allowed: Duration,
) -> (usize, usize) {
    let (with, time) = checked_encode_recorded(name, track, 2_000, 15);
    assert!(time < time_allowed, "{name} took {time:.1?}");
    (checked_encode(name, track, 2_000).deviation, with.deviation)
}

#[test]
fn a_day_hike_uses_its_room() {
    let track = wander(5_000);
    let mut last_deviation = usize::MAX;
    for limit in [50, 100, 200, 500, 2_000] {
        let encoded = checked_encode("day hike", &track, limit);
        // A point takes up to six characters here, and some only help as one of a pair.
        assert!(limit - encoded.code.len() < 12);
        assert!(encoded.deviation < last_deviation);
        last_deviation = encoded.deviation;
    }
}

#[test]
fn the_way_back_and_further_laps_are_nearly_free() {
    let track = wander(5_000);
    let once = checked_encode("one way", &track, 300).deviation;
    assert!(checked_encode("both ways", &there_and_back(&track), 320).deviation <= once);
    let laps: Vec<Point> = track.iter().cycle().take(MILLION).cloned().collect();
    assert!(checked_encode("200 laps", &laps, 340).deviation <= once);
}

#[test]
fn a_million_points() {
    let track = wander(MILLION);
    checked_encode("long walk", &track, 2_000);
    checked_encode("long walk", &track, 200_000);
    assert_eq!(
        checked_encode("long walk", &track, 3 * MILLION).deviation,
        0
    );
}

#[test]
fn a_million_points_in_awkward_shapes() {
    let mut random = Random(1);
    let mut scatter = |width: usize| -> Vec<Point> {
        let mut coordinate = || random.below(width) as i64 - width as i64 / 2;
        (0..MILLION)
            .map(|_| Point {
                x: coordinate(),
                y: coordinate(),
            })
            .collect()
    };
    checked_encode("standing still", &scatter(1), 2_000);
    checked_encode("jitter", &scatter(4), 2_000);
    checked_encode("whole grid", &scatter(2_000_000_001), 2_000);

    // The farthest point is always next to an end of its leg, which is the ranking's worst case.
    let zigzag: Vec<Point> = (0..MILLION as i64)
        .map(|i| Point { x: i, y: i % 2 * i })
        .collect();
    checked_encode("widening zigzag", &zigzag, 2_000);
}

#[test]
fn a_recorded_day_hike_takes_under_a_quarter_of_a_second() {
    let time_allowed = Duration::from_millis(250);
    for planned in [there_and_back(&wander(2_500)), running_track(5_000)] {
        let track = recorded(&planned);
        let (without, with) =
            deviations_without_and_with_tolerance("day hike", &track, time_allowed);
        assert!(with <= without);
    }
}

#[test]
fn a_million_recorded_points_fold_in_under_15_seconds() {
    let time_allowed = Duration::from_secs(15);
    let track = recorded(&there_and_back(&wander(MILLION / 2)));
    let (without, with) = deviations_without_and_with_tolerance("both ways", &track, time_allowed);
    assert!(3 * with < 2 * without);

    let track = recorded(&running_track(MILLION));
    let (without, with) = deviations_without_and_with_tolerance("laps", &track, time_allowed);
    assert!(with <= 15 && without > 15);

    let track = recorded(&clover(MILLION));
    let (without, with) = deviations_without_and_with_tolerance("clover", &track, time_allowed);
    assert!(with <= 30 && without > 30);
}
