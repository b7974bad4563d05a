//! The caller's arguments.
use crate::run;

const USAGE: &str =
    "usage: trail-link encode LIMIT [TOLERANCE] < HIKE, or trail-link decode LINK\n";
const HUGE_LIMIT: &str = "the limit can't be over 72057594037927936\n";
const HUGE_TOLERANCE: &str = "the tolerance can't be over 72057594037927936\n";

#[test]
fn too_few_or_too_many_arguments_get_the_usage_message() {
    let wrong: [&[&str]; 4] = [&[], &["encode"], &["decode"], &["encode", "200", "15", "3"]];
    for args in wrong {
        assert_eq!(run(args, "0 0\n").unwrap_err(), USAGE, "{args:?}");
    }
}

#[test]
fn a_tolerance_that_isnt_a_whole_number_gets_the_usage_message() {
    for tolerance in ["-1", "ten", "1.5", ""] {
        assert_eq!(run(&["encode", "145", tolerance], "").unwrap_err(), USAGE);
    }
}

#[test]
fn a_limit_may_have_a_plus_sign() {
    assert_eq!(
        run(&["encode", "+200"], "0 0\n").unwrap(),
        "https://trails.example/t/cabcaa\nworst deviation: 0\n"
    );
}

#[test]
fn a_huge_number_isnt_called_negative() {
    let huge = "18446744073709551615";
    assert_eq!(
        run(&["encode", "200", huge], "0 0\n").unwrap_err(),
        HUGE_TOLERANCE
    );
    assert_eq!(run(&["encode", huge], "0 0\n").unwrap_err(), HUGE_LIMIT);
    assert_eq!(
        run(&["encode", "200", "72057594037927936"], "0 0\n").unwrap(),
        "https://trails.example/t/cabcaa\nworst deviation: 0\n"
    );
}

#[test]
fn a_limit_or_a_tolerance_of_any_size_is_taken_or_refused_by_name() {
    for number in (6..100).flat_map(|bits| [-1, 0, 1].map(|more| (1_i128 << bits) + more)) {
        let text = number.to_string();
        for (args, complaint) in [
            (["encode", &text, "15"], HUGE_LIMIT),
            (["encode", "200", &text], HUGE_TOLERANCE),
        ] {
            let expected = (number > 1 << 56).then_some(complaint);
            assert_eq!(run(&args, "0 0\n").err().as_deref(), expected, "{args:?}");
        }
    }

    let nines = "9".repeat(200);
    assert_eq!(run(&["encode", &nines], "0 0\n").unwrap_err(), HUGE_LIMIT);
    for text in [format!("{nines}x"), format!("-{nines}")] {
        assert!(run(&["encode", &text], "0 0\n")
            .unwrap_err()
            .starts_with("usage: "));
    }
}
