// The points and stops that a route is made of.

// With this bound, the square of any distance on the grid fits in an Int.
pub const max_coordinate = 1_000_000_000

pub type Coordinate = Int where -max_coordinate <= it <= max_coordinate

// A place on a flat grid, whose unit is the caller's choice.
pub data Point { x: Coordinate, y: Coordinate }

// A named point of a track or a route.
pub data Stop {
  // The index of its point.
  at: Size,
  // Any text. A decoded name comes from a stranger, so escape it before you show it.
  name: Text,
}

// A hike, as its link describes it.
pub data Route {
  // From the start to the finish, joined by straight legs. There's at least one.
  points: List<Point>,
  // In the order in which they're reached.
  stops: List<Stop>,
  // How long the whole track was, in units of the grid, or none if the link doesn't say. The
  // points above may measure much less.
  length: Size? = none,
}

// Returns the index of the first stop that's past the last point, or earlier than the stop before
// it. Several stops may share a point.
pub fn misplaced_stop(stops: [Stop], point_count: Size) -> Size? {
  claim (result is none) == are_in_order(stops, point_count)
  claim if result is some(index) { is_first_misplaced(stops, point_count, index) }

  for i, stop in stops {
    if stop.at >= point_count or (i > 0 and stop.at < stops[i - 1].at) { return i }
  }

  none
}

pub spec fn are_in_order(stops: [Stop], point_count: Int) -> Bool {
  (every stop in stops { stop.at < point_count })
    and every i in 1..stops.size { stops[i - 1].at <= stops[i].at }
}

pub spec fn is_first_misplaced(stops: [Stop], point_count: Int, index: Size) -> Bool {
  index < stops.size
    and are_in_order(stops[..index], point_count)
    and not are_in_order(stops[..=index], point_count)
}

// A measure of the room that stops take: the bytes of their names, and 8 more for each.
pub spec fn stops_size(stops: [Stop]) -> Int { stops.sum(stop => 8 + stop.name.size) }

pub fn Route.is_sound(self) -> Bool {
  claim result == (@points.size > 0 and are_in_order(@stops, @points.size))

  not @points.is_empty() and misplaced_stop(@stops, @points.size) is none
}

// Whether these are indexes of a track of that size, each greater than the last.
pub spec fn are_rising(indexes: [Size], track_size: Int) -> Bool {
  (every at in indexes { at < track_size })
    and every i in 1..indexes.size { indexes[i - 1] < indexes[i] }
}
