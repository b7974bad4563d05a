import random
import ./route { Coordinate, Point, Stop }

pub fn path(pairs: [(Coordinate, Coordinate)]) -> List<Point> {
  pairs.map(((x, y)) => Point { x, y })
}

pub fn stops_at(indexes: [Size]) -> List<Stop> { indexes.map(at => Stop { at, name: "stop {at}" }) }

pub type StopCount = Int where 0 <= it <= 3

pub fn drawn_stops(edit rng: random.Rng, track: [Point], count: Size) -> List<Stop> {
  List.filled_by(count, _ => rng.below(track.size)).sorted().map(at => Stop { at, name: "" })
}

// With so few places, a generated track often retraces itself.
pub type Place = Int where 0 <= it < 6

pub fn tour(places: [Place]) -> List<Point> {
  places.map(place => Point { x: place % 3 * 700, y: place / 3 * 900 })
}

// A drawn tour whose visits to a place differ by up to `noise` in each coordinate.
pub fn recorded_tour(edit rng: random.Rng, size: Size, noise: Size) -> List<Point> {
  tour(List.filled_by(size, _ => rng.below(6)))
    .map(point => Point { x: point.x + rng.below(noise + 1), y: point.y + rng.below(noise + 1) })
}

// A plain model of the distance from p to a leg, in floats.
pub fn distance_to_leg(p: Point, a: Point, b: Point) -> F64 {
  (leg_x, leg_y) = (F64(b.x - a.x), F64(b.y - a.y))
  (x, y) = (F64(p.x - a.x), F64(p.y - a.y))
  part = if a == b { 0.0 } else { (x * leg_x + y * leg_y) / (leg_x * leg_x + leg_y * leg_y) }
  nearest = part.clamp(0.0, 1.0)
  (x - nearest * leg_x).hypot(y - nearest * leg_y)
}

// More than the model's rounding error anywhere on the grid.
pub const float_error = 0.00001

// Whether there's a length, and it's the track's, rounded. This is a plain model, in floats.
pub fn is_length(length: Size?, track: [Point]) -> Bool {
  var sum = 0.0
  for at in 1..track.size {
    sum += F64(track[at].x - track[at - 1].x).hypot(F64(track[at].y - track[at - 1].y))
  }

  length is some(units) and (F64(units) - sum).abs() <= 0.5 + F64(track.size) * float_error
}
