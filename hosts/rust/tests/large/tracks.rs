//! Makes tracks of any size.
use std::f64::consts::PI;
use stet_trail::Point;

/// A repeatable source of random numbers.
pub struct Random(pub u64);

impl Random {
    pub fn below(&mut self, bound: usize) -> usize {
        self.0 = self.0.wrapping_mul(6364136223846793005).wrapping_add(1);
        (self.0 >> 33) as usize % bound
    }
}

/// A winding walk on a grid of metres, with a point about every three.
pub fn wander(size: usize) -> Vec<Point> {
    let mut random = Random(7);
    let (mut x, mut y, mut heading) = (465_000.0, 5_170_000.0, 0.0_f64);
    let step = |_| {
        heading += (random.below(201) as f64 - 100.0) / 500.0;
        x += 3.0 * heading.cos();
        y += 3.0 * heading.sin();
        Point {
            x: x as i64,
            y: y as i64,
        }
    };
    (0..size).map(step).collect()
}

pub fn there_and_back(way_out: &[Point]) -> Vec<Point> {
    way_out
        .iter()
        .chain(way_out.iter().rev().skip(1))
        .cloned()
        .collect()
}

/// Laps of an oval of about 400, with a little over 130 points in each.
pub fn running_track(size: usize) -> Vec<Point> {
    let point = |i| Point {
        x: (80.0 * (i as f64 / 21.0).cos()) as i64,
        y: (40.0 * (i as f64 / 21.0).sin()) as i64,
    };
    (0..size).map(point).collect()
}

/// Laps of a three-leaf clover, which crosses itself in the middle, with about 331 points in each.
pub fn clover(size: usize) -> Vec<Point> {
    let point = |i| {
        let angle = PI * i as f64 / 331.3;
        let radius = 500.0 * (3.0 * angle).sin();
        Point {
            x: (radius * angle.cos()) as i64,
            y: (radius * angle.sin()) as i64,
        }
    };
    (0..size).map(point).collect()
}

/// Moves each point by up to 3 in each coordinate, so that no pass repeats another.
pub fn recorded(track: &[Point]) -> Vec<Point> {
    let mut random = Random(3);
    let mut error = || random.below(7) as i64 - 3;
    let record = |point: &Point| Point {
        x: point.x + error(),
        y: point.y + error(),
    };
    track.iter().map(record).collect()
}
