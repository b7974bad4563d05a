// Makes a route from some of a track's points. The required ones stay, whatever else is chosen.

import ./codec
import ./geometry { are_near }
import ./route { Point, Route, Stop, are_in_order, are_rising }

// Whether these indexes rise from the start to the finish, and include every stop's.
pub spec fn keeps_required(track: [Point], stops: [Stop], kept: [Size]) -> Bool {
  are_rising(kept, track.size)
    and kept.first() == 0
    and kept.last() == track.size - 1
    and every stop in stops { kept.has(stop.at) }
}

// Whether a route has the track's start, finish and stops, in order and at their exact coordinates.
pub spec fn has_required(route: Route, track: [Point], stops: [Stop]) -> Bool {
  route.points.first() == track.first()
    and route.points.last() == track.last()
    and route.stops.size == stops.size
    and are_in_order(route.stops, route.points.size)
    and every i, stop in stops {
      route.stops[i].name == stop.name and route.points.get(route.stops[i].at) == track.get(stop.at)
    }
}

// Whether a route's points stand for the track's at the indexes `kept`, in the track's order. Each
// is one of the track's, within `tolerance` of the one that it stands for, so at 0 it's that very
// point. Each stop is at its own visit, and not just at the same place.
pub spec fn stands_for(
  route: Route,
  track: [Point],
  stops: [Stop],
  kept: [Size],
  tolerance: Int,
) -> Bool {
  keeps_required(track, stops, kept)
    and route.points.size == kept.size
    and (every i, point in route.points {
      track.has(point) and are_near(track[kept[i]], point, tolerance)
    })
    and route.stops.size == stops.size
    and every i, stop in stops {
      route.stops[i].name == stop.name and kept.get(route.stops[i].at) == stop.at
    }
}

// Returns the indexes of the start, the finish, the stops and the extras, rising. An extra that
// would only repeat the place of its neighbor is left out.
pub fn kept_indexes(track: [Point], stops: [Stop], extras: [Size]) -> List<Size> {
  proved require track.size > 0, are_in_order(stops, track.size)
  proved require every at in extras { at < track.size }
  claim keeps_required(track, stops, result)
  claim every at in result {
    at == 0 or at == track.size - 1 or (any stop in stops { stop.at == at }) or extras.has(at)
  }

  var is_required = marks(track.size, stops.map(stop => stop.at))
  is_required[0] = true
  is_required[track.size - 1] = true
  is_extra = marks(track.size, extras)

  var kept: List<Size> = [0]
  for at in 1..track.size {
    invariant are_rising(kept, at) and kept.first() == 0
    invariant every i in 0..at {
      if is_required[i] { kept.has(i) }
    }

    last = kept[kept.size - 1]
    is_repeat = track[at] == track[last]
    if is_required[at] {
      if is_repeat and not is_required[last] { kept.pop() }
      kept.push(at)
    } else if is_extra[at] and not is_repeat {
      kept.push(at)
    }
  }

  kept
}

fn marks(size: Size, indexes: [Size]) -> List<Bool> {
  proved require every index in indexes { index < size }
  claim result.size == size and every at in 0..size { result[at] == indexes.has(at) }

  var is_marked = List.filled(size, false)
  for index in indexes { is_marked[index] = true }

  is_marked
}

// The route through the points at the indexes `kept`.
pub fn route_through(track: [Point], stops: [Stop], kept: [Size], length: Size? = none) -> Route {
  proved require are_in_order(stops, track.size), keeps_required(track, stops, kept)
  claim result.points == kept.map(at => track[at]) and stands_for(result, track, stops, kept, 0)
  claim has_required(result, track, stops)
  claim result.length == length

  Route {
    points: kept.map(at => track[at]),
    stops: stops.map(stop => Stop {
      at: kept.partition_point(at => at < stop.at),
      name: stop.name,
    }),
    length,
  }
}

// The code of the route through the points at the indexes `kept`.
pub fn code_through(track: [Point], stops: [Stop], kept: [Size], length: Size?) -> Text {
  proved require are_in_order(stops, track.size), keeps_required(track, stops, kept)

  codec.write(route_through(track, stops, kept, length))
}
