//! Calls the library as a server would.
use stet_trail::stet::Error;
use stet_trail::{decode, encode, encode_recorded, DecodeError, EncodeError, Point, Stop};

#[test]
fn failures_arrive_as_their_own_types() {
    let track = [Point { x: 1, y: 2 }];
    assert!(matches!(
        encode(&[], &[], 99),
        Err(Error::Failed(EncodeError::EmptyTrack))
    ));
    assert!(matches!(
        encode(&track, &[], 4),
        Err(Error::Failed(EncodeError::TooLong { needed: 5 }))
    ));
    assert!(matches!(
        decode("b/", 99),
        Err(Error::Failed(DecodeError::BadCharacter(1)))
    ));
}

#[test]
fn a_point_off_the_grid_is_rejected() {
    assert!(encode(
        &[Point {
            x: 1_000_000_000,
            y: -1_000_000_000
        }],
        &[],
        99
    )
    .is_ok());
    assert!(matches!(
        encode(
            &[Point {
                x: 1_000_000_001,
                y: 0
            }],
            &[],
            99
        ),
        Err(Error::Call(_))
    ));
}

#[test]
fn a_limit_or_an_index_over_2_to_the_56_is_rejected() {
    let (track, most) = ([Point { x: 1, y: 2 }], 1 << 56);
    let stop = |at| Stop {
        at,
        name: "hut".into(),
    };
    let code = encode(&track, &[], most).unwrap().code;
    assert_eq!(decode(&code, most).unwrap().points, track);
    assert!(matches!(
        encode(&track, &[stop(most)], 99),
        Err(Error::Failed(EncodeError::MisplacedStop(0)))
    ));

    for size in [most + 1, usize::MAX] {
        assert!(matches!(encode(&track, &[], size), Err(Error::Call(_))));
        assert!(matches!(decode(&code, size), Err(Error::Call(_))));
        assert!(matches!(
            encode(&track, &[stop(size)], 99),
            Err(Error::Call(_))
        ));
    }
}

#[test]
fn a_tolerance_is_bounded_as_the_limit_is() {
    let track = [0, 500, 0].map(|y| Point { x: 1, y });
    assert!(encode_recorded(&track, &[], 7, 1 << 56).is_ok());
    assert!(matches!(
        encode_recorded(&track, &[], 7, (1 << 56) + 1),
        Err(Error::Call(_))
    ));
}

#[test]
fn a_name_with_a_direction_mark_is_given_back_exactly() {
    let route = decode("cabcabadaHQxb", 1).unwrap();
    assert_eq!(route.stops[0].name, "a\u{202e}b");
}
