//! Runs the built caller as a person would. The helpers that its topics share are here.
mod arguments;
mod links;
mod names;
mod reading;
mod refusals;

use std::ffi::OsStr;
use std::io::{ErrorKind, Write};
use std::process::{Command, Stdio};

/// Returns what the command printed, or its complaint if it failed.
fn run(args: &[impl AsRef<OsStr>], input: &str) -> Result<String, String> {
    run_with_stderr(args, input).map(|(stdout, _)| stdout)
}

/// Like `run`, but a command that succeeds also gives what it printed on standard error.
fn run_with_stderr(args: &[impl AsRef<OsStr>], input: &str) -> Result<(String, String), String> {
    let mut child = Command::new(env!("CARGO_BIN_EXE_trail-link"))
        .args(args)
        .stdin(Stdio::piped())
        .stdout(Stdio::piped())
        .stderr(Stdio::piped())
        .spawn()
        .unwrap();
    // A command that refuses its arguments may end before its input is written.
    if let Err(error) = child.stdin.take().unwrap().write_all(input.as_bytes()) {
        assert_eq!(error.kind(), ErrorKind::BrokenPipe);
    }
    let output = child.wait_with_output().unwrap();
    let text = |bytes| String::from_utf8(bytes).unwrap();
    match output.status.code() {
        Some(0) => Ok((text(output.stdout), text(output.stderr))),
        Some(1) if output.stdout.is_empty() => Err(text(output.stderr)),
        _ => panic!("{output:?}"),
    }
}

/// Decodes the link on the first line of what `encode` printed.
fn open_link(printed: &str) -> String {
    run(&["decode", printed.lines().next().unwrap()], "").unwrap()
}
