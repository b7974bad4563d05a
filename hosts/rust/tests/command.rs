//! Runs the built caller as a person would.
use std::ffi::OsStr;
use std::io::{ErrorKind, Write};
use std::os::unix::ffi::OsStrExt;
use std::process::{Command, Stdio};
use stet_trail::{encode, Point, Stop};

const USAGE: &str =
    "usage: trail-link encode LIMIT [TOLERANCE] < HIKE, or trail-link decode LINK\n";

/// Returns what the command printed, or its complaint if it failed.
fn run(args: &[impl AsRef<OsStr>], input: &str) -> Result<String, String> {
    run_with_stderr(args, input).map(|(stdout, _)| stdout)
}

/// Like `run`, but a command that succeeds also gives what it printed on standard error.
fn run_with_stderr(args: &[impl AsRef<OsStr>], input: &str) -> Result<(String, String), String> {
    let mut child = Command::new(env!("CARGO_BIN_EXE_trail-link"))
        .args(args)
        .stdin(Stdio::piped())
        .stdout(Stdio::piped())
        .stderr(Stdio::piped())
        .spawn()
        .unwrap();
    // A command that refuses its arguments may end before its input is written.
    if let Err(error) = child.stdin.take().unwrap().write_all(input.as_bytes()) {
        assert_eq!(error.kind(), ErrorKind::BrokenPipe);
    }
    let output = child.wait_with_output().unwrap();
    let text = |bytes| String::from_utf8(bytes).unwrap();
    match output.status.code() {
        Some(0) => Ok((text(output.stdout), text(output.stderr))),
        Some(1) if output.stdout.is_empty() => Err(text(output.stderr)),
        _ => panic!("{output:?}"),
    }
}

fn open_link(printed: &str) -> String {
    run(&["decode", printed.lines().next().unwrap()], "").unwrap()
}

#[test]
fn a_hike_comes_back_from_its_link() {
    let hike = "0 0\n10 0 Lac d'Été\n10 -5\n";
    assert_eq!(open_link(&run(&["encode", "80"], hike).unwrap()), hike);
}

#[test]
fn a_length_is_printed_apart_from_the_hike() {
    let summit = "0 0\n100 240\n200 400 summit\n300 290\n400 0\n";
    for (hike, note) in [(summit, "length: 904\n"), ("5 5\n", "length: 0\n")] {
        let printed = run(&["encode", "125"], hike).unwrap();
        let link = printed.lines().next().unwrap();
        assert_eq!(
            run_with_stderr(&["decode", link], "").unwrap(),
            (hike.into(), note.into())
        );
    }
}

#[test]
fn a_link_that_was_already_sent_prints_no_length() {
    assert_eq!(
        run_with_stderr(&["decode", "becaL4YzFqGcFqRvbbgsummit"], "").unwrap(),
        ("0 0\n200 400 summit\n300 290\n400 0\n".into(), "".into())
    );
}

#[test]
fn the_limit_covers_the_whole_link() {
    let hike = "0 0\n100 240\n200 400\n300 290\n400 0\n";
    let printed = run(&["encode", "43"], hike).unwrap();
    assert!(printed.find('\n').unwrap() <= 43);
    assert!(printed.ends_with("\nworst deviation: 41\n"));
    assert_eq!(open_link(&printed), "0 0\n200 400\n400 0\n");
}

#[test]
fn control_codes_in_a_name_dont_reach_the_terminal() {
    let printed = run(&["encode", "80"], "0 0 \x1b[2J\n").unwrap();
    assert_eq!(open_link(&printed), "0 0 \u{fffd}[2J\n");
}

#[test]
fn a_refusal_says_why() {
    assert_eq!(
        run(&["encode", "30"], "0 0\n10 0 lake\n10 5\n").unwrap_err(),
        "can't make a code of up to 5 characters: the start, finish and stops alone need 15 characters\n"
    );
    assert_eq!(
        run(&["encode", "80"], "0 0\n7\n").unwrap_err(),
        "line 2 isn't `X Y` or `X Y NAME`\n"
    );
    assert_eq!(
        run(&["decode", "bdcaw"], "").unwrap_err(),
        "the end of the code is missing\n"
    );
}

#[test]
fn a_link_that_isnt_utf8_is_refused() {
    let link = OsStr::from_bytes(b"https://trails.example/t/bd\xff");
    assert_eq!(
        run(&["decode".as_ref(), link], "").unwrap_err(),
        "the code has something other than a letter or a digit at offset 2\n"
    );
}

/// A zigzag ridge, whose way back was recorded at other points and a little to one side.
fn out_and_back() -> String {
    let ridge = |x: i32, raised| format!("{x} {}\n", 2 * (x % 200).min(200 - x % 200) + raised);
    let way_out = (0..=400).map(|i| ridge(5 * i, 0));
    let way_back = (0..500).map(|i| ridge(1998 - 4 * i, 3));
    way_out.chain(way_back).collect()
}

#[test]
fn a_tolerance_folds_a_recorded_way_back() {
    let printed = run(&["encode", "145", "10"], &out_and_back()).unwrap();
    let (link, deviation) = printed.split_once("\nworst deviation: ").unwrap();
    assert!(link.len() <= 145 && deviation.trim().parse::<u32>().unwrap() <= 10);
    let hike = open_link(&printed);
    assert!(hike.starts_with("0 0\n") && hike.ends_with("\n2 7\n"));
}

#[test]
fn without_a_tolerance_the_link_is_that_of_a_tolerance_of_0() {
    let printed =
        "https://trails.example/t/cIFo1caFqL2FqL1FqL2FqL1FqL2FqL1FqL2FqL1FqL2FqL1FqL2FqL1FqL2\
        ANhL1FlL0FpLlFpLmFpLlFpLmFpLlFpLmFpLlFpLmFpLlA5lLmFhLla\nworst deviation: 168\n";
    for args in [&["encode", "145"][..], &["encode", "145", "0"]] {
        assert_eq!(run(args, &out_and_back()).unwrap(), printed);
    }
}

#[test]
fn a_tolerance_that_isnt_a_whole_number_gets_the_usage_message() {
    for tolerance in ["-1", "ten", "1.5", ""] {
        assert_eq!(run(&["encode", "145", tolerance], "").unwrap_err(), USAGE);
    }
}

/// Encodes a hike with room to spare, and returns what its link decodes to.
fn read_back(hike: &str) -> Result<String, String> {
    run(&["encode", "200"], hike).map(|printed| open_link(&printed))
}

#[test]
fn heights_arent_taken_for_names() {
    let complaint = read_back("0 0 1200\n100 50 1210.5 hut\n200 0 -3\n").unwrap_err();
    assert!(complaint.contains("elevation"), "{complaint}");
    for hike in ["0 0 7\n100 50\n200 0 8\n", "0 0 1200\n"] {
        assert_eq!(read_back(hike).unwrap(), hike);
    }
}

#[test]
fn line_ends_and_spaces_dont_change_the_link() {
    let hike = "0 0 car park\n100 50\n200 0 end\n";
    let printed = run(&["encode", "200"], hike).unwrap();
    assert_eq!(open_link(&printed), hike);
    for same in [
        "0 0 car park\r100 50\r200 0 end\r",
        "\n0  0\tcar park\r\n \r\n100\t50\n200 0   end\n\n",
    ] {
        assert_eq!(run(&["encode", "200"], same).unwrap(), printed);
    }
}

#[test]
fn a_blank_line_counts_in_a_line_number() {
    assert_eq!(
        read_back("0 0\n\nten 5\n").unwrap_err(),
        "line 3 isn't `X Y` or `X Y NAME`\n"
    );
}

#[test]
fn a_hike_reads_the_same_in_every_layout() {
    for end in ["\n", "\r\n", "\r"] {
        for blank in ["".into(), end.into(), format!(" \t{end}{end}")] {
            for gap in [" ", "\t", "   ", " \t "] {
                let points = ["0|0|car  park", "|-100|50|", "200|0|the\tend|"];
                let lines = points.map(|point| format!("{blank}{}", point.replace('|', gap)));
                let hike = lines.join(end);
                for last in ["", end, &end.repeat(2)] {
                    assert_eq!(
                        read_back(&format!("{hike}{last}")).as_deref(),
                        Ok("0 0 car  park\n-100 50\n200 0 the\u{fffd}end\n"),
                        "{hike:?}"
                    );
                }

                let number = hike.matches(end).count() + 2;
                assert_eq!(
                    read_back(&format!("{hike}{end}7{gap}")).unwrap_err(),
                    format!("line {number} isn't `X Y` or `X Y NAME`\n")
                );
            }
        }
    }
}

#[test]
fn a_hike_is_refused_for_heights_just_if_every_name_begins_with_a_number() {
    let heights = ["0", "007", "-3", "12.5", "-0.25", "12 m", "12\thut"];
    let others = [
        "", "hut", "hut 12", "12m", "1e3", "+5", "-", "--5", "5.", ".5", "1.2.3", "1,5", "inf", "٣",
    ];
    for first in heights.iter().chain(&others) {
        for second in heights.iter().chain(&others) {
            let hike = format!("0 0 {first}\n\n9 9 {second}\n");
            let are_heights = heights.contains(first) && heights.contains(second);
            match run(&["encode", "200"], &hike) {
                Ok(_) => assert!(!are_heights, "{hike:?}"),
                Err(why) => assert!(are_heights && why.contains("elevation"), "{hike:?}"),
            }
        }
        assert!(read_back(&format!("\n0 0 {first}\n\n")).is_ok());
    }
}

#[test]
fn a_million_points_are_taken_however_many_lines_they_fill() {
    let hike = "0 0\r\r".repeat(999_999) + "5 5 end\r";
    assert!(read_back(&hike).unwrap().ends_with("\n0 0\n5 5 end\n"));
    assert_eq!(
        read_back(&(hike + "6 6")).unwrap_err(),
        "the hike has more than 1000000 points\n"
    );
}

#[test]
fn two_stops_on_a_point_dont_look_like_one() {
    assert_eq!(open_link("bbcacabaabb"), "0 0 a\n0 0 b\n");
}

#[test]
fn a_name_cant_reverse_the_text_after_it() {
    assert_eq!(open_link("cabcabadaHQxb"), "0 0 a\u{fffd}b\n");
    assert_eq!(open_link("cabcabacAQeAQy"), "0 0 \u{5d4}\u{5e8}\n");
    assert_eq!(open_link("cabcabadaHPvb"), "0 0 a\u{200d}b\n");
}

/// Returns the lines that are printed for a link that the library made.
fn printed_lines(track: &[Point], stops: &[Stop]) -> Vec<String> {
    let printed = open_link(&encode(track, stops, 120_000).unwrap().code);
    printed.split_terminator('\n').map(String::from).collect()
}

#[test]
fn each_stop_has_its_own_line_and_so_does_each_other_point() {
    let track = [0, 5, 5].map(|x| Point { x, y: 7 });
    // Each point has from none to three stops.
    for counts in (0..64).map(|n| [n / 16, n / 4 % 4, n % 4]) {
        let (mut stops, mut lines) = (Vec::new(), Vec::new());
        for (at, Point { x, y }) in track.iter().enumerate() {
            if counts[at] == 0 {
                lines.push(format!("{x} {y}"));
            }
            for &name in &["old hut", "", "old hut"][..counts[at]] {
                lines.push(format!("{x} {y} {name}"));
                let name = name.into();
                stops.push(Stop { at, name });
            }
        }
        assert_eq!(printed_lines(&track, &stops), lines);
    }
}

#[test]
fn every_character_prints_as_itself_but_control_codes_and_direction_marks() {
    let shown = |letter: char| match letter as u32 {
        0..=0x1f | 0x7f..=0x9f => '\u{fffd}',
        0x61c | 0x200e | 0x200f | 0x2028..=0x202e | 0x2066..=0x2069 => '\u{fffd}',
        _ => letter,
    };
    let letters: Vec<char> = ('\0'..=char::MAX).collect();
    for chunk in letters.chunks(20_000) {
        let name = chunk.iter().collect();
        let lines = printed_lines(&[Point { x: 0, y: 0 }], &[Stop { at: 0, name }]);
        assert_eq!(lines.len(), 1);
        let printed: Vec<char> = lines[0].strip_prefix("0 0 ").unwrap().chars().collect();
        assert_eq!(printed.len(), chunk.len());
        for (&letter, printed) in chunk.iter().zip(printed) {
            assert_eq!(printed, shown(letter), "{letter:?}");
        }
    }
}

const HUGE_LIMIT: &str = "the limit can't be over 72057594037927936\n";
const HUGE_TOLERANCE: &str = "the tolerance can't be over 72057594037927936\n";

#[test]
fn a_huge_number_isnt_called_negative() {
    let huge = "18446744073709551615";
    assert_eq!(
        run(&["encode", "200", huge], "0 0\n").unwrap_err(),
        HUGE_TOLERANCE
    );
    assert_eq!(run(&["encode", huge], "0 0\n").unwrap_err(), HUGE_LIMIT);
    assert_eq!(
        run(&["encode", "200", "72057594037927936"], "0 0\n").unwrap(),
        "https://trails.example/t/cabcaa\nworst deviation: 0\n"
    );
}

#[test]
fn a_limit_or_a_tolerance_of_any_size_is_taken_or_refused_by_name() {
    for number in (6..100).flat_map(|bits| [-1, 0, 1].map(|more| (1_i128 << bits) + more)) {
        let text = number.to_string();
        for (args, complaint) in [
            (["encode", &text, "15"], HUGE_LIMIT),
            (["encode", "200", &text], HUGE_TOLERANCE),
        ] {
            let expected = (number > 1 << 56).then_some(complaint);
            assert_eq!(run(&args, "0 0\n").err().as_deref(), expected, "{args:?}");
        }
    }

    let nines = "9".repeat(200);
    assert_eq!(run(&["encode", &nines], "0 0\n").unwrap_err(), HUGE_LIMIT);
    for text in [format!("{nines}x"), format!("-{nines}")] {
        assert!(run(&["encode", &text], "0 0\n")
            .unwrap_err()
            .starts_with("usage: "));
    }
}

#[test]
fn a_route_that_is_shared_again_has_its_own_length_and_not_the_hikes() {
    let open = |printed: &str| run_with_stderr(&["decode", printed.lines().next().unwrap()], "");
    let first = run(&["encode", "90"], include_str!("../summit.txt")).unwrap();
    assert!(first.ends_with("\nworst deviation: 56\n"));
    let (route, note) = open(&first).unwrap();
    assert_eq!(route.lines().count(), 11);
    assert_eq!(note, "length: 2599\n");

    let second = run(&["encode", "90"], &route).unwrap();
    assert!(second.ends_with("\nworst deviation: 0\n"));
    assert_eq!(open(&second).unwrap(), (route, "length: 2433\n".into()));
}

#[test]
fn a_link_that_gained_something_in_a_chat_is_refused() {
    assert_eq!(
        run(&["decode", "https://trails.example/t/cabcaa."], "").unwrap_err(),
        "the code has something other than a letter or a digit at offset 6\n"
    );
    assert_eq!(
        run(&["decode", "cabcaacabcaa"], "").unwrap_err(),
        "the code doesn't describe a route\n"
    );
}

#[test]
fn a_limit_under_the_size_of_the_prefix_leaves_no_room() {
    assert_eq!(
        run(&["encode", "10"], "0 0\n").unwrap_err(),
        "can't make a code of up to 0 characters: the start, finish and stops alone need 5 characters\n"
    );
}

#[test]
fn a_hike_of_blank_lines_has_no_points() {
    assert_eq!(
        run(&["encode", "200"], "\n \n").unwrap_err(),
        "can't make a code of up to 175 characters: the track has no points\n"
    );
}

#[test]
fn a_limit_may_have_a_plus_sign() {
    assert_eq!(
        run(&["encode", "+200"], "0 0\n").unwrap(),
        "https://trails.example/t/cabcaa\nworst deviation: 0\n"
    );
}

#[test]
fn too_few_or_too_many_arguments_get_the_usage_message() {
    let wrong: [&[&str]; 4] = [&[], &["encode"], &["decode"], &["encode", "200", "15", "3"]];
    for args in wrong {
        assert_eq!(run(args, "0 0\n").unwrap_err(), USAGE, "{args:?}");
    }
}
