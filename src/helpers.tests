import ./route { Coordinate, Point }

pub fn path(pairs: [(Coordinate, Coordinate)]) -> List<Point> {
  pairs.map(((x, y)) => Point { x, y })
}

// With so few places, a generated track often retraces itself.
pub type Place = Int where 0 <= it < 6

pub fn tour(places: [Place]) -> List<Point> {
  places.map(place => Point { x: place % 3 * 700, y: place / 3 * 900 })
}
