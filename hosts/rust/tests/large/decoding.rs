//! Decodes hostile codes in limited memory.
use crate::promises::checked_encode;
use crate::tracks::{there_and_back, wander, Random};
use crate::MILLION;
use stet_trail::stet::{Error, Limits};
use stet_trail::{decode, encode, DecodeError, Point, Stop};

/// The most memory that README.md says `decode` takes. The last term is there because a build may
/// give each of its six lists up to 4 KB before the loop that fills it.
fn promised_memory(code: &str, max_points: usize) -> Limits {
    Limits::new().memory((224 * code.len() + 64 * max_points + 25 * 1024) as u64)
}

#[test]
fn a_damaged_code_gives_a_route_or_a_refusal_in_bounded_memory() {
    let code = checked_encode("sample", &there_and_back(&wander(500)), 120).code;
    let mut random = Random(2);
    for _ in 0..200_000 {
        let mut damaged = code.clone();
        for _ in 0..=random.below(3) {
            let at = random.below(damaged.len());
            let patch = ["", "a", "b", "4", "9", "Z", "999999", "aba", "-"][random.below(9)];
            damaged.replace_range(at..at + random.below(2), patch);
        }
        match Limits::new()
            .memory(1 << 20)
            .run(|| decode(&damaged, 1_000))
        {
            Ok(route) => assert!(
                (1..=1_000).contains(&route.points.len())
                    && route.stops.iter().all(|stop| stop.at < route.points.len())
            ),
            Err(Error::Failed(_)) => {}
            Err(error) => panic!("{damaged}: {error}"),
        }
    }
}

#[test]
fn a_code_for_billions_of_laps_is_refused_before_they_are_made() {
    let outcome = Limits::new()
        .memory(1 << 20)
        .run(|| decode("bccaab9999999aa", MILLION));
    assert!(matches!(
        outcome,
        Err(Error::Failed(DecodeError::TooManyPoints(MILLION)))
    ));
}

#[test]
fn no_room_is_made_for_a_count_that_lies() {
    // These promise about a million moves, stops and letters.
    for code in ["b999a", "bbca999a", "bbcaba999a"] {
        let outcome = promised_memory(code, 1).run(|| decode(code, 1));
        assert!(
            matches!(outcome, Err(Error::Failed(DecodeError::CutShort))),
            "{code}: {outcome:?}"
        );
    }
}

#[test]
fn the_hungriest_codes_decode_within_the_promised_memory() {
    // A list has the most room to spare just after it has doubled.
    let many = (1 << 16) + 1;
    let here = Point { x: 0, y: 0 };
    let stop = |name: &str| Stop {
        at: 0,
        name: name.into(),
    };
    let line = (0..many as i64).map(|x| Point { x, y: 0 }).collect();
    let hikes = [
        (vec![here.clone(); many], vec![]),
        (line, vec![]),
        (vec![here.clone()], vec![stop(""); many]),
        (vec![here.clone()], vec![stop("a"); many]),
        (vec![here], vec![stop(&"a".repeat(many))]),
    ];
    for (track, stops) in hikes {
        let code = encode(&track, &stops, MILLION).unwrap().code;
        let route = promised_memory(&code, track.len())
            .run(|| decode(&code, track.len()))
            .unwrap();
        assert!(route.points == track && route.stops == stops);
    }
}
