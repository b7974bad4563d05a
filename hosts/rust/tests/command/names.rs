//! How `decode` prints a stranger's stops and their names.
use crate::{open_link, run};
use stet_trail::{encode, Point, Stop};

/// Returns the lines that are printed for a link that the library made.
fn printed_lines(track: &[Point], stops: &[Stop]) -> Vec<String> {
    let printed = open_link(&encode(track, stops, 120_000).unwrap().code);
    printed.split_terminator('\n').map(String::from).collect()
}

#[test]
fn two_stops_on_a_point_dont_look_like_one() {
    assert_eq!(open_link("bbcacabaabb"), "0 0 a\n0 0 b\n");
}

#[test]
fn each_stop_has_its_own_line_and_so_does_each_other_point() {
    let track = [0, 5, 5].map(|x| Point { x, y: 7 });
    // Each point has from none to three stops.
    for counts in (0..64).map(|n| [n / 16, n / 4 % 4, n % 4]) {
        let (mut stops, mut lines) = (Vec::new(), Vec::new());
        for (at, Point { x, y }) in track.iter().enumerate() {
            if counts[at] == 0 {
                lines.push(format!("{x} {y}"));
            }
            for &name in &["old hut", "", "old hut"][..counts[at]] {
                lines.push(format!("{x} {y} {name}"));
                let name = name.into();
                stops.push(Stop { at, name });
            }
        }
        assert_eq!(printed_lines(&track, &stops), lines);
    }
}

#[test]
fn control_codes_in_a_name_dont_reach_the_terminal() {
    let printed = run(&["encode", "80"], "0 0 \x1b[2J\n").unwrap();
    assert_eq!(open_link(&printed), "0 0 \u{fffd}[2J\n");
}

#[test]
fn a_name_cant_reverse_the_text_after_it() {
    assert_eq!(open_link("cabcabadaHQxb"), "0 0 a\u{fffd}b\n");
    assert_eq!(open_link("cabcabacAQeAQy"), "0 0 \u{5d4}\u{5e8}\n");
    assert_eq!(open_link("cabcabadaHPvb"), "0 0 a\u{200d}b\n");
}

#[test]
fn every_character_prints_as_itself_but_control_codes_and_direction_marks() {
    let shown = |letter: char| match letter as u32 {
        0..=0x1f | 0x7f..=0x9f => '\u{fffd}',
        0x61c | 0x200e | 0x200f | 0x2028..=0x202e | 0x2066..=0x2069 => '\u{fffd}',
        _ => letter,
    };
    let letters: Vec<char> = ('\0'..=char::MAX).collect();
    for chunk in letters.chunks(20_000) {
        let name = chunk.iter().collect();
        let lines = printed_lines(&[Point { x: 0, y: 0 }], &[Stop { at: 0, name }]);
        assert_eq!(lines.len(), 1);
        let printed: Vec<char> = lines[0].strip_prefix("0 0 ").unwrap().chars().collect();
        assert_eq!(printed.len(), chunk.len());
        for (&letter, printed) in chunk.iter().zip(printed) {
            assert_eq!(printed, shown(letter), "{letter:?}");
        }
    }
}
