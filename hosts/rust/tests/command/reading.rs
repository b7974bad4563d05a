//! How `encode` reads a hiker's file.
use crate::{open_link, run};

/// Encodes a hike with room to spare, and returns what its link decodes to.
fn read_back(hike: &str) -> Result<String, String> {
    run(&["encode", "200"], hike).map(|printed| open_link(&printed))
}

#[test]
fn line_ends_and_spaces_dont_change_the_link() {
    let hike = "0 0 car park\n100 50\n200 0 end\n";
    let printed = run(&["encode", "200"], hike).unwrap();
    assert_eq!(open_link(&printed), hike);
    for same in [
        "0 0 car park\r100 50\r200 0 end\r",
        "\n0  0\tcar park\r\n \r\n100\t50\n200 0   end\n\n",
    ] {
        assert_eq!(run(&["encode", "200"], same).unwrap(), printed);
    }
}

#[test]
fn a_blank_line_counts_in_a_line_number() {
    assert_eq!(
        read_back("0 0\n\nten 5\n").unwrap_err(),
        "line 3 isn't `X Y` or `X Y NAME`\n"
    );
}

#[test]
fn a_hike_reads_the_same_in_every_layout() {
    for end in ["\n", "\r\n", "\r"] {
        for blank in ["".into(), end.into(), format!(" \t{end}{end}")] {
            for gap in [" ", "\t", "   ", " \t "] {
                let points = ["0|0|car  park", "|-100|50|", "200|0|the\tend|"];
                let lines = points.map(|point| format!("{blank}{}", point.replace('|', gap)));
                let hike = lines.join(end);
                for last in ["", end, &end.repeat(2)] {
                    assert_eq!(
                        read_back(&format!("{hike}{last}")).as_deref(),
                        Ok("0 0 car  park\n-100 50\n200 0 the\u{fffd}end\n"),
                        "{hike:?}"
                    );
                }

                let number = hike.matches(end).count() + 2;
                assert_eq!(
                    read_back(&format!("{hike}{end}7{gap}")).unwrap_err(),
                    format!("line {number} isn't `X Y` or `X Y NAME`\n")
                );
            }
        }
    }
}

#[test]
fn a_million_points_are_taken_however_many_lines_they_fill() {
    let hike = "0 0\r\r".repeat(999_999) + "5 5 end\r";
    assert!(read_back(&hike).unwrap().ends_with("\n0 0\n5 5 end\n"));
    assert_eq!(
        read_back(&(hike + "6 6")).unwrap_err(),
        "the hike has more than 1000000 points\n"
    );
}

#[test]
fn heights_arent_taken_for_names() {
    let complaint = read_back("0 0 1200\n100 50 1210.5 hut\n200 0 -3\n").unwrap_err();
    assert!(complaint.contains("elevation"), "{complaint}");
    for hike in ["0 0 7\n100 50\n200 0 8\n", "0 0 1200\n"] {
        assert_eq!(read_back(hike).unwrap(), hike);
    }
}

#[test]
fn a_hike_is_refused_for_heights_just_if_every_name_begins_with_a_number() {
    let heights = ["0", "007", "-3", "12.5", "-0.25", "12 m", "12\thut"];
    let others = [
        "", "hut", "hut 12", "12m", "1e3", "+5", "-", "--5", "5.", ".5", "1.2.3", "1,5", "inf", "٣",
    ];
    for first in heights.iter().chain(&others) {
        for second in heights.iter().chain(&others) {
            let hike = format!("0 0 {first}\n\n9 9 {second}\n");
            let are_heights = heights.contains(first) && heights.contains(second);
            match run(&["encode", "200"], &hike) {
                Ok(_) => assert!(!are_heights, "{hike:?}"),
                Err(why) => assert!(are_heights && why.contains("elevation"), "{hike:?}"),
            }
        }
        assert!(read_back(&format!("\n0 0 {first}\n\n")).is_ok());
    }
}
