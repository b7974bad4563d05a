//! Calls the library as a server would.
use stet_trail::stet::Error;
use stet_trail::{decode, encode, DecodeError, EncodeError, Point};

#[test]
fn failures_arrive_as_their_own_types() {
    let track = [Point { x: 1, y: 2 }];
    assert!(matches!(
        encode(&[], &[], 99),
        Err(Error::Failed(EncodeError::EmptyTrack))
    ));
    assert!(matches!(
        encode(&track, &[], 4),
        Err(Error::Failed(EncodeError::TooLong { needed: 5 }))
    ));
    assert!(matches!(
        decode("b/", 99),
        Err(Error::Failed(DecodeError::BadCharacter(1)))
    ));
}

#[test]
fn a_point_off_the_grid_is_rejected() {
    assert!(encode(
        &[Point {
            x: 1_000_000_000,
            y: -1_000_000_000
        }],
        &[],
        99
    )
    .is_ok());
    assert!(matches!(
        encode(
            &[Point {
                x: 1_000_000_001,
                y: 0
            }],
            &[],
            99
        ),
        Err(Error::Call(_))
    ));
}
