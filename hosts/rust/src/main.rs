//! A small caller of the library, which turns a hike into a link and a link into a hike.
//!
//! A hike is written with a line for each point: `X Y`, or `X Y NAME` if it's a stop.
use std::{env, error::Error, io, process::ExitCode};
use stet_trail::{decode, encode_recorded, Point, Stop};

const USAGE: &str = "usage: trail-link encode LIMIT [TOLERANCE] < HIKE, or trail-link decode LINK";
const PREFIX: &str = "https://trails.example/t/";

/// The longest track that this caller takes, and so the longest route that its links can hold.
const MAX_POINTS: usize = 1_000_000;

type Result<T> = std::result::Result<T, Box<dyn Error>>;

fn main() -> ExitCode {
    // A byte that isn't UTF-8 becomes U+FFFD, which no code or limit can hold.
    let args: Vec<String> = env::args_os()
        .skip(1)
        .map(|arg| arg.to_string_lossy().into_owned())
        .collect();
    let outcome = match args.as_slice() {
        [command, limit] if command == "encode" => print_link(limit, "0"),
        [command, limit, tolerance] if command == "encode" => print_link(limit, tolerance),
        [command, link] if command == "decode" => print_hike(link),
        _ => Err(USAGE.into()),
    };
    match outcome {
        Ok(()) => ExitCode::SUCCESS,
        Err(error) => {
            eprintln!("{error}");
            ExitCode::FAILURE
        }
    }
}

/// The limit is on the whole link, so the code gets what the prefix leaves.
fn print_link(limit: &str, tolerance: &str) -> Result<()> {
    let limit: usize = limit.parse().map_err(|_| USAGE)?;
    let tolerance: usize = tolerance.parse().map_err(|_| USAGE)?;
    let (track, stops) = parse_hike(&io::read_to_string(io::stdin())?)?;
    let room = limit.saturating_sub(PREFIX.len());
    let encoded = encode_recorded(&track, &stops, room, tolerance)
        .map_err(|error| format!("can't make a code of up to {room} characters: {error}"))?;
    println!("{PREFIX}{}", encoded.code);
    println!("worst deviation: {}", encoded.deviation);
    Ok(())
}

fn print_hike(link: &str) -> Result<()> {
    let route = decode(link.strip_prefix(PREFIX).unwrap_or(link), MAX_POINTS)?;
    let mut stops = route.stops.iter().peekable();
    for (at, Point { x, y }) in route.points.iter().enumerate() {
        print!("{x} {y}");
        while let Some(stop) = stops.next_if(|stop| stop.at == at) {
            // A stranger wrote the name, and it could hold a terminal's control codes.
            print!(" {}", stop.name.replace(char::is_control, "\u{fffd}"));
        }
        println!();
    }
    if let Some(length) = route.length {
        // This isn't on standard output, so that what's there is still a hike.
        eprintln!("length: {length}");
    }
    Ok(())
}

fn parse_hike(text: &str) -> Result<(Vec<Point>, Vec<Stop>)> {
    let (mut track, mut stops) = (Vec::new(), Vec::new());
    for (at, line) in text.lines().enumerate() {
        if at == MAX_POINTS {
            return Err(format!("the hike has more than {MAX_POINTS} points").into());
        }
        let mut fields = line.trim().splitn(3, ' ');
        let mut coordinate = || {
            let number = fields.next().and_then(|field| field.parse().ok());
            number.ok_or_else(|| format!("line {} isn't `X Y` or `X Y NAME`", at + 1))
        };
        track.push(Point {
            x: coordinate()?,
            y: coordinate()?,
        });
        if let Some(name) = fields.next() {
            stops.push(Stop {
                at,
                name: name.into(),
            });
        }
    }
    Ok((track, stops))
}
