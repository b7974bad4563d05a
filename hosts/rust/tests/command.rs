//! Runs the built caller as a person would.
use std::ffi::OsStr;
use std::io::Write;
use std::os::unix::ffi::OsStrExt;
use std::process::{Command, Stdio};

/// Returns what the command printed, or its complaint if it failed.
fn run(args: &[impl AsRef<OsStr>], input: &str) -> Result<String, String> {
    let mut child = Command::new(env!("CARGO_BIN_EXE_trail-link"))
        .args(args)
        .stdin(Stdio::piped())
        .stdout(Stdio::piped())
        .stderr(Stdio::piped())
        .spawn()
        .unwrap();
    child
        .stdin
        .take()
        .unwrap()
        .write_all(input.as_bytes())
        .unwrap();
    let output = child.wait_with_output().unwrap();
    match output.status.code() {
        Some(0) => Ok(String::from_utf8(output.stdout).unwrap()),
        Some(1) => Err(String::from_utf8(output.stderr).unwrap()),
        _ => panic!("{output:?}"),
    }
}

fn open_link(printed: &str) -> String {
    run(&["decode", printed.lines().next().unwrap()], "").unwrap()
}

#[test]
fn a_hike_comes_back_from_its_link() {
    let hike = "0 0\n10 0 Lac d'Été\n10 -5\n";
    assert_eq!(open_link(&run(&["encode", "80"], hike).unwrap()), hike);
}

#[test]
fn the_limit_covers_the_whole_link() {
    let hike = "0 0\n100 240\n200 400\n300 290\n400 0\n";
    let printed = run(&["encode", "41"], hike).unwrap();
    assert!(printed.find('\n').unwrap() <= 41);
    assert!(printed.ends_with("\nworst deviation: 41\n"));
    assert_eq!(open_link(&printed), "0 0\n200 400\n400 0\n");
}

#[test]
fn control_codes_in_a_name_dont_reach_the_terminal() {
    let printed = run(&["encode", "80"], "0 0 \x1b[2J\n").unwrap();
    assert_eq!(open_link(&printed), "0 0 \u{fffd}[2J\n");
}

#[test]
fn a_refusal_says_why() {
    assert_eq!(
        run(&["encode", "30"], "0 0\n10 0 lake\n10 5\n").unwrap_err(),
        "can't make a code of up to 5 characters: the start, finish and stops alone need 15 characters\n"
    );
    assert_eq!(
        run(&["encode", "80"], "0 0\n7\n").unwrap_err(),
        "line 2 isn't `X Y` or `X Y NAME`\n"
    );
    assert_eq!(
        run(&["decode", "bdcaw"], "").unwrap_err(),
        "the end of the code is missing\n"
    );
}

#[test]
fn a_link_that_isnt_utf8_is_refused() {
    let link = OsStr::from_bytes(b"https://trails.example/t/bd\xff");
    assert_eq!(
        run(&["decode".as_ref(), link], "").unwrap_err(),
        "the code has something other than a letter or a digit at offset 2\n"
    );
}
