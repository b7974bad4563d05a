// Makes a route from some of a track's points. The required ones stay, whatever else is chosen.

import ./route { Point, Route, Stop }

// Returns the indexes of the start, the finish, the stops and the extras, rising. An extra that
// would only repeat the place of its neighbor is left out.
pub fn kept_indexes(track: [Point], stops: [Stop], extras: [Size]) -> List<Size> {
  var is_required = List.filled(track.size, false), is_extra = List.filled(track.size, false)
  is_required[0] = true
  is_required[track.size - 1] = true
  for stop in stops { is_required[stop.at] = true }
  for at in extras { is_extra[at] = true }

  var kept: List<Size> = [0]
  for at in 1..track.size {
    last = kept[kept.size - 1]
    is_repeat = track[at] == track[last]
    if is_required[at] {
      if is_repeat and not is_required[last] { kept.pop() }
      kept.push(at)
    } else if is_extra[at] and not is_repeat {
      kept.push(at)
    }
  }

  kept
}

// The route through the points at the indexes `kept`, which have to include every stop's.
pub fn route_through(track: [Point], stops: [Stop], kept: [Size]) -> Route {
  Route {
    points: kept.map(at => track[at]),
    stops: stops.map(stop => Stop {
      at: kept.partition_point(at => at < stop.at),
      name: stop.name,
    }),
  }
}
