//! What the caller says when it can't make a link, or can't open one.
use crate::run;
use std::ffi::OsStr;
use std::os::unix::ffi::OsStrExt;

#[test]
fn a_refusal_says_why() {
    assert_eq!(
        run(&["encode", "30"], "0 0\n10 0 lake\n10 5\n").unwrap_err(),
        "can't make a code of up to 5 characters: the start, finish and stops alone need 15 characters\n"
    );
    assert_eq!(
        run(&["encode", "80"], "0 0\n7\n").unwrap_err(),
        "line 2 isn't `X Y` or `X Y NAME`\n"
    );
    assert_eq!(
        run(&["decode", "bdcaw"], "").unwrap_err(),
        "the end of the code is missing\n"
    );
}

#[test]
fn a_limit_under_the_size_of_the_prefix_leaves_no_room() {
    assert_eq!(
        run(&["encode", "10"], "0 0\n").unwrap_err(),
        "can't make a code of up to 0 characters: the start, finish and stops alone need 5 characters\n"
    );
}

#[test]
fn a_hike_of_blank_lines_has_no_points() {
    assert_eq!(
        run(&["encode", "200"], "\n \n").unwrap_err(),
        "can't make a code of up to 175 characters: the track has no points\n"
    );
}

#[test]
fn a_link_that_gained_something_in_a_chat_is_refused() {
    assert_eq!(
        run(&["decode", "https://trails.example/t/cabcaa."], "").unwrap_err(),
        "the code has something other than a letter or a digit at offset 6\n"
    );
    assert_eq!(
        run(&["decode", "cabcaacabcaa"], "").unwrap_err(),
        "the code doesn't describe a route\n"
    );
}

#[test]
fn a_link_that_isnt_utf8_is_refused() {
    let link = OsStr::from_bytes(b"https://trails.example/t/bd\xff");
    assert_eq!(
        run(&["decode".as_ref(), link], "").unwrap_err(),
        "the code has something other than a letter or a digit at offset 2\n"
    );
}
