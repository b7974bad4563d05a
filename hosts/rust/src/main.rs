//! A small caller of the library, which turns a hike into a link and a link into a hike.
//!
//! A hike is written with a line for each point: `X Y`, or `X Y NAME` if it's a stop.
//! README.md gives the rules.
use std::{env, error::Error, io, process::ExitCode};
use stet_trail::{decode, encode_recorded, Point, Stop};

const USAGE: &str = "usage: trail-link encode LIMIT [TOLERANCE] < HIKE, or trail-link decode LINK";
const ELEVATION: &str =
    "every point has a number after `X Y`, which looks like an elevation: leave those out";
const PREFIX: &str = "https://trails.example/t/";

/// The longest track that this caller takes, and so the longest route that its links can hold.
const MAX_POINTS: usize = 1_000_000;

/// The largest limit or tolerance that the library takes.
const MAX_SIZE: usize = 1 << 56;

type Result<T> = std::result::Result<T, Box<dyn Error>>;

fn main() -> ExitCode {
    // A byte that isn't UTF-8 becomes U+FFFD, which no code or limit can hold.
    let args: Vec<String> = env::args_os()
        .skip(1)
        .map(|arg| arg.to_string_lossy().into_owned())
        .collect();
    let outcome = match args.as_slice() {
        [command, limit] if command == "encode" => print_link(limit, "0"),
        [command, limit, tolerance] if command == "encode" => print_link(limit, tolerance),
        [command, link] if command == "decode" => print_hike(link),
        _ => Err(USAGE.into()),
    };
    match outcome {
        Ok(()) => ExitCode::SUCCESS,
        Err(error) => {
            eprintln!("{error}");
            ExitCode::FAILURE
        }
    }
}

/// The limit is on the whole link, so the code gets what the prefix leaves.
fn print_link(limit: &str, tolerance: &str) -> Result<()> {
    let limit = parse_size("limit", limit)?;
    let tolerance = parse_size("tolerance", tolerance)?;
    let (track, stops) = parse_hike(&io::read_to_string(io::stdin())?)?;
    let room = limit.saturating_sub(PREFIX.len());
    let encoded = encode_recorded(&track, &stops, room, tolerance)
        .map_err(|error| format!("can't make a code of up to {room} characters: {error}"))?;
    println!("{PREFIX}{}", encoded.code);
    println!("worst deviation: {}", encoded.deviation);
    Ok(())
}

fn parse_size(name: &str, text: &str) -> Result<usize> {
    if !is_digits(text.strip_prefix('+').unwrap_or(text)) {
        return Err(USAGE.into());
    }
    match text.parse() {
        Ok(size) if size <= MAX_SIZE => Ok(size),
        _ => Err(format!("the {name} can't be over {MAX_SIZE}").into()),
    }
}

fn print_hike(link: &str) -> Result<()> {
    let route = decode(link.strip_prefix(PREFIX).unwrap_or(link), MAX_POINTS)?;
    let mut stops = route.stops.iter().peekable();
    for (at, Point { x, y }) in route.points.iter().enumerate() {
        if stops.peek().is_none_or(|stop| stop.at != at) {
            println!("{x} {y}");
        }
        while let Some(stop) = stops.next_if(|stop| stop.at == at) {
            println!("{x} {y} {}", stop.name.replace(could_mislead, "\u{fffd}"));
        }
    }
    if let Some(length) = route.length {
        // This isn't on standard output, so that what's there is still a hike.
        eprintln!("length: {length}");
    }
    Ok(())
}

/// A stranger wrote each name. It could hold a terminal's control codes, or marks that break the
/// line or change the direction of the text after them.
fn could_mislead(letter: char) -> bool {
    letter.is_control()
        || matches!(letter as u32, 0x61c | 0x200e | 0x200f | 0x2028..=0x202e | 0x2066..=0x2069)
}

fn parse_hike(text: &str) -> Result<(Vec<Point>, Vec<Stop>)> {
    let (mut track, mut stops) = (Vec::new(), Vec::new());
    let lines = text.split("\r\n").flat_map(|part| part.split(['\n', '\r']));
    for (number, line) in (1..).zip(lines.map(str::trim)) {
        if line.is_empty() {
            continue;
        }
        let at = track.len();
        if at == MAX_POINTS {
            return Err(format!("the hike has more than {MAX_POINTS} points").into());
        }
        let (x, rest) = split_word(line);
        let (y, name) = split_word(rest);
        let (Ok(x), Ok(y)) = (x.parse(), y.parse()) else {
            return Err(format!("line {number} isn't `X Y` or `X Y NAME`").into());
        };
        track.push(Point { x, y });
        if !name.is_empty() {
            stops.push(Stop {
                at,
                name: name.into(),
            });
        }
    }
    let could_be_height = |stop: &Stop| is_number(split_word(&stop.name).0);
    if track.len() >= 2 && stops.len() == track.len() && stops.iter().all(could_be_height) {
        return Err(ELEVATION.into());
    }
    Ok((track, stops))
}

/// Returns the first word, and what follows the spaces and tabs after it.
fn split_word(text: &str) -> (&str, &str) {
    const GAP: [char; 2] = [' ', '\t'];
    let (word, rest) = text.split_once(GAP).unwrap_or((text, ""));
    (word, rest.trim_start_matches(GAP))
}

/// Whether a word is digits, with an optional minus sign and an optional decimal part.
fn is_number(word: &str) -> bool {
    let unsigned = word.strip_prefix('-').unwrap_or(word);
    unsigned.splitn(2, '.').all(is_digits)
}

fn is_digits(text: &str) -> bool {
    !text.is_empty() && text.bytes().all(|byte| byte.is_ascii_digit())
}
