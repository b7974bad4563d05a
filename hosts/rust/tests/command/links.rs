//! Making a link and opening it, with its length and with a tolerance.
use crate::{open_link, run, run_with_stderr};

/// A sawtooth, whose way back was recorded at other points and a little to one side.
fn out_and_back() -> String {
    let point = |x: i32, raised| format!("{x} {}\n", 2 * (x % 200).min(200 - x % 200) + raised);
    let way_out = (0..=400).map(|i| point(5 * i, 0));
    let way_back = (0..500).map(|i| point(1998 - 4 * i, 3));
    way_out.chain(way_back).collect()
}

#[test]
fn a_hike_comes_back_from_its_link() {
    let hike = "0 0\n10 0 Lac d'Été\n10 -5\n";
    assert_eq!(open_link(&run(&["encode", "80"], hike).unwrap()), hike);
}

#[test]
fn the_limit_covers_the_whole_link() {
    let hike = "0 0\n100 240\n200 400\n300 290\n400 0\n";
    let printed = run(&["encode", "43"], hike).unwrap();
    assert!(printed.find('\n').unwrap() <= 43);
    assert!(printed.ends_with("\nworst deviation: 41\n"));
    assert_eq!(open_link(&printed), "0 0\n200 400\n400 0\n");
}

#[test]
fn a_length_is_printed_apart_from_the_hike() {
    let summit = "0 0\n100 240\n200 400 summit\n300 290\n400 0\n";
    for (hike, note) in [(summit, "length: 904\n"), ("5 5\n", "length: 0\n")] {
        let printed = run(&["encode", "125"], hike).unwrap();
        let link = printed.lines().next().unwrap();
        assert_eq!(
            run_with_stderr(&["decode", link], "").unwrap(),
            (hike.into(), note.into())
        );
    }
}

#[test]
fn a_link_that_was_already_sent_prints_no_length() {
    assert_eq!(
        run_with_stderr(&["decode", "becaL4YzFqGcFqRvbbgsummit"], "").unwrap(),
        ("0 0\n200 400 summit\n300 290\n400 0\n".into(), "".into())
    );
}

#[test]
fn a_route_that_is_shared_again_has_its_own_length_and_not_the_hikes() {
    let open = |printed: &str| run_with_stderr(&["decode", printed.lines().next().unwrap()], "");
    let first = run(&["encode", "90"], include_str!("../../summit.txt")).unwrap();
    assert!(first.ends_with("\nworst deviation: 56\n"));
    let (route, note) = open(&first).unwrap();
    assert_eq!(route.lines().count(), 11);
    assert_eq!(note, "length: 2599\n");

    let second = run(&["encode", "90"], &route).unwrap();
    assert!(second.ends_with("\nworst deviation: 0\n"));
    assert_eq!(open(&second).unwrap(), (route, "length: 2433\n".into()));
}

#[test]
fn a_tolerance_folds_a_recorded_way_back() {
    let printed = run(&["encode", "145", "10"], &out_and_back()).unwrap();
    let (link, deviation) = printed.split_once("\nworst deviation: ").unwrap();
    assert!(link.len() <= 145 && deviation.trim().parse::<u32>().unwrap() <= 10);
    let hike = open_link(&printed);
    assert!(hike.starts_with("0 0\n") && hike.ends_with("\n2 7\n"));
}

#[test]
fn without_a_tolerance_the_link_is_that_of_a_tolerance_of_0() {
    let printed =
        "https://trails.example/t/cIFo1caFqL2FqL1FqL2FqL1FqL2FqL1FqL2FqL1FqL2FqL1FqL2FqL1FqL2\
        ANhL1FlL0FpLlFpLmFpLlFpLmFpLlFpLmFpLlFpLmFpLlA5lLmFhLla\nworst deviation: 168\n";
    for args in [&["encode", "145"][..], &["encode", "145", "0"]] {
        assert_eq!(run(args, &out_and_back()).unwrap(), printed);
    }
}
