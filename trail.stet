// Encodes a suggested hike as link-safe text within a length limit, and decodes it again.

import ./src/codec
import ./src/errors { DecodeError, EncodeError }
import ./src/geometry {
  deviation, deviation_from, ends_are_near, is_cover, is_least_cover, is_near,
}
import ./src/length { is_length_of, length_of }
import ./src/merging { Merging, has_stand_ins, rank_passes }
import ./src/ranking { Ranking, most_places, rank }
import ./src/route {
  Point, Route, Stop, are_in_order, are_rising, is_first_misplaced, misplaced_stop, stops_size,
}
import ./src/thinning { has_required, keeps_required, kept_indexes, route_through, stands_for }

pub data Encoded {
  // ASCII letters and digits, and no more of them than the limit.
  code: Text,
  // The greatest distance from a point of the track to the leg or the stand-in that replaced it,
  // rounded up to a whole unit of the grid. No point of the track is farther than this from the
  // decoded route.
  deviation: Size,
}

// Encodes a track, its stops and its length in at most `limit` characters. If the whole track won't
// fit, the points that matter least to its shape are dropped, but never the start, the finish or a
// stop. The length is left out only if those leave no room for it. A track that takes no more room
// than they do is always kept whole.
export fn encode(track: [Point], stops: [Stop], limit: Size) -> Encoded fails EncodeError {
  // **Every call returns or is refused.**
  claim never panics
  claim terminates

  // **It fits a link.**
  claim if succeeds { result.code.size <= limit }
  claim if succeeds {
    every byte in result.code.bytes { byte.is_letter() or byte.is_digit() }
  }

  // **The start, the finish and the stops survive, and no point is farther off than reported.**
  claim if succeeds {
    every max_points: Size {
      if max_points >= track.size {
        route = decode(result.code, max_points)
        has_required(route, track, stops)
          and every point in track { is_near_route(point, route.points, result.deviation) }
      }
    }
  }

  // **A larger `max_points` gives the same route,** so the claims below hold for those too.
  claim if succeeds {
    every max_points: Size {
      if max_points >= track.size {
        decode(result.code, max_points) succeeds
          and decode(result.code, max_points) == decode(result.code, track.size)
      }
    }
  }

  // **The route is some of the track's points, and the deviation is the least that covers it.**
  claim if succeeds {
    route = decode(result.code, track.size)
    any kept: List<Size> {
      stands_for(route, track, stops, kept, 0)
        and is_least_cover(route.points, track, kept, result.deviation)
    }
  }

  // **A length is that of the whole track.**
  claim if succeeds and track.size <= 42_000_000 {
    if decode(result.code, track.size).length is some(length) { is_length_of(length, track) }
  }

  // **There's a length if the start, the finish and the stops leave room for it.**
  claim if succeeds and track.size <= 25_000_000 {
    required = kept_indexes(track, stops, [])
    if code_through(track, stops, required, length_of(track)).size <= limit {
      decode(result.code, track.size).length is not none
    }
  }

  // **A track that fits is kept whole, unless it's refused.**
  claim if succeeds {
    whole = Route { points: track, stops, length: length_of(track) }
    if codec.write(whole).size <= limit { decode(result.code, track.size) == whole }
  }

  claim if succeeds {
    whole = Route { points: track, stops, length: length_of(track) }
    if codec.write(whole).size <= limit { result.deviation == 0 }
  }

  // **So is one that takes no more than its required points do, though its length may not fit.**
  claim if succeeds {
    whole = Route { points: track, stops }
    needed = code_through(track, stops, kept_indexes(track, stops, []), none).size
    if codec.write(whole) returns code and code.size <= needed {
      has_room = codec.write(Route { ..whole, length: length_of(track) }).size <= limit
      result.deviation == 0 and (has_room or decode(result.code, track.size) == whole)
    }
  }

  // **A code that was cut anywhere is refused.**
  claim if succeeds {
    every cut: Str, max_points: Size {
      if cut.size < result.code.size and result.code.starts_with(cut) {
        decode(cut, max_points) fails :cut_short
      }
    }
  }

  // **A valid hike is refused exactly when its required points won't fit.**
  claim if track.size > 0 and are_in_order(stops, track.size) {
    needed = code_through(track, stops, kept_indexes(track, stops, []), none).size
    if needed > limit { fails :too_long(size) and size == needed } else { succeeds }
  } else if track.size == 0 {
    fails :empty_track
  } else {
    fails :misplaced_stop(index) and is_first_misplaced(stops, track.size, index)
  }

  if track.is_empty() { fail :empty_track }
  if misplaced_stop(stops, track.size) is some(index) { fail :misplaced_stop(index) }

  required = kept_indexes(track, stops, [])
  needed = code_through(track, stops, required, none).size
  if needed > limit { fail :too_long(needed) }

  (kept, length) = what_to_send(track, stops, required, limit)
  encoded = Encoded {
    code: code_through(track, stops, kept, length),
    deviation: deviation(track, kept),
  }

  // The claims compare these two routes without the length, and `what_to_send` does so with it.
  proof codec.length_adds_its_size(route_through(track, stops, required), length_of(track))
  proof codec.length_adds_its_size(Route { points: track, stops }, length_of(track))

  proof route_is_near(kept.map(at => track[at]), track, kept, encoded.deviation)
  proof whole_track_has_no_deviation(track, kept, encoded.deviation)

  // These are the indexes that the claim on the route's points says exist.
  prove stands_for(decode(encoded.code, track.size), track, stops, kept, 0)
  encoded
}

// Encodes a recorded track, whose passes over one path never repeat exactly. A point may be
// replaced by a stand-in, which is another of the track's points within `tolerance` of it, so that
// the passes fold. Unless that makes the deviation smaller, the answer is `encode`'s.
export fn encode_recorded(track: [Point], stops: [Stop], limit: Size, tolerance: Size) -> Encoded
    fails EncodeError {
  // **Every call returns or is refused.**
  claim never panics
  claim terminates

  // **A tolerance never brings a refusal or a larger deviation, and changes nothing else.**
  claim if encode(track, stops, limit) returns plain {
    succeeds and (result == plain or (tolerance > 0 and result.deviation < plain.deviation))
  } else {
    encode(track, stops, limit) fails refusal and fails same and same == refusal
  }

  // **It fits a link.**
  claim if succeeds { result.code.size <= limit }
  claim if succeeds {
    every byte in result.code.bytes { byte.is_letter() or byte.is_digit() }
  }

  // **The start, the finish and the stops aren't moved, and no point is farther off than
  // reported.**
  claim if succeeds {
    every max_points: Size {
      if max_points >= track.size {
        route = decode(result.code, max_points)
        has_required(route, track, stops)
          and every point in track { is_near_route(point, route.points, result.deviation) }
      }
    }
  }

  // **A larger `max_points` gives the same route,** so the claims below hold for those too.
  claim if succeeds {
    every max_points: Size {
      if max_points >= track.size {
        decode(result.code, max_points) == decode(result.code, track.size)
      }
    }
  }

  // **No point is moved farther than the tolerance, and the deviation is the least that covers each
  // point that was moved or dropped.**
  claim if succeeds {
    route = decode(result.code, track.size)
    any kept: List<Size> {
      stands_for(route, track, stops, kept, tolerance)
        and is_least_cover(route.points, track, kept, result.deviation)
    }
  }

  // **A length is that of the whole track.**
  claim if succeeds and track.size <= 42_000_000 {
    if decode(result.code, track.size).length is some(length) { is_length_of(length, track) }
  }

  // **There's a length if the start, the finish and the stops leave room for it.**
  claim if succeeds and track.size <= 25_000_000 {
    required = kept_indexes(track, stops, [])
    if code_through(track, stops, required, length_of(track)).size <= limit {
      decode(result.code, track.size).length is not none
    }
  }

  // **A track that fits is kept whole, with no stand-ins, unless it's refused.**
  claim if succeeds {
    whole = Route { points: track, stops, length: length_of(track) }
    if codec.write(whole).size <= limit { decode(result.code, track.size) == whole }
  }

  // **So is one that takes no more than its required points do, though its length may not fit.**
  claim if succeeds {
    whole = Route { points: track, stops }
    needed = code_through(track, stops, kept_indexes(track, stops, []), none).size
    if codec.write(whole) returns code and code.size <= needed {
      has_room = codec.write(Route { ..whole, length: length_of(track) }).size <= limit
      result.deviation == 0 and (has_room or decode(result.code, track.size) == whole)
    }
  }

  // **A code that was cut anywhere is refused.**
  claim if succeeds {
    every cut: Str, max_points: Size {
      if cut.size < result.code.size and result.code.starts_with(cut) {
        decode(cut, max_points) fails :cut_short
      }
    }
  }

  plain = encode(track, stops, limit)
  if tolerance == 0 or plain.deviation == 0 { return plain }

  // Each way of merging folds some recordings that the other doesn't. Both are tried even if the
  // first does well, or a larger limit could skip the better one, and give a larger deviation.
  length = length_of(track)
  by_pass = draft_with_stand_ins(track, stops, length, :by_pass, limit, tolerance)
  by_leg = draft_with_stand_ins(track, stops, length, :by_leg, limit, tolerance)
  draft = if by_leg.deviation < by_pass.deviation { by_leg } else { by_pass }
  Draft { moved, kept, .. } = draft
  merged = Encoded { code: code_through(moved, stops, kept, length), deviation: draft.deviation }

  // These are the route and the indexes that the claims speak of.
  spec route = route_through(moved, stops, kept, length)
  proof route_is_near(route.points, track, kept, merged.deviation)
  prove has_required(route, track, stops) and stands_for(route, track, stops, kept, tolerance)
  prove every max_points: Size {
    if max_points >= track.size {
      decode(merged.code, max_points) succeeds and decode(merged.code, max_points) == route
    }
  }

  if merged.code.size <= limit and merged.deviation < plain.deviation { merged } else { plain }
}

// Decodes a code from anyone. A short code can hold any number of laps, so `max_points` bounds the
// time and memory that this takes. Pass the size of the longest track that you'd encode.
export fn decode(code: Str, max_points: Size) -> Route fails DecodeError {
  // **Any code is safe to decode.**
  claim never panics
  claim terminates
  claim if succeeds { 1 <= result.points.size <= max_points }
  claim if succeeds { are_in_order(result.stops, result.points.size) }
  claim if succeeds { stops_size(result.stops) <= 4 * code.size }

  // **No length is made up for a link that was sent before codes had one.** Those begin with b.
  claim if succeeds and code.starts_with("b") { result.length is none }

  codec.read(code, max_points)
}

// Returns the indexes of a link's points, and its length if it has one. This is the rule for tight
// links: it says what gives way to what, once the required points are known to fit alone.
fn what_to_send(
  track: [Point],
  stops: [Stop],
  required: [Size],
  limit: Size,
) -> (List<Size>, Size?) {
  proved require are_in_order(stops, track.size), keeps_required(track, stops, required)
  claim keeps_required(track, stops, result.0)

  length = length_of(track)
  all: List<Size> = List.filled_by(track.size, at => at)
  prove every stop in stops { all[stop.at] == stop.at }
  whole_size = code_through(track, stops, all, length).size
  if whole_size <= limit { return (all, length) }

  // Laps may fold into less room than their stops alone take, and then only the length has to go.
  // It adds as much to any route, so it doesn't change which of the two is shorter.
  if whole_size <= code_through(track, stops, required, length).size { return (all, none) }

  // Otherwise points give way to the length, and the length gives way to the required points.
  kept = most_that_fit(track, stops, length, required, limit) else return (required, none)
  (kept, length)
}

// Returns the indexes of the required points, and of as many others as fit beside the length. It's
// none only if even the required ones don't.
fn most_that_fit(
  track: [Point],
  stops: [Stop],
  length: Size?,
  required: [Size],
  limit: Size,
) -> List<Size>? {
  proved require are_in_order(stops, track.size), keeps_required(track, stops, required)
  claim if result is some(kept) {
    keeps_required(track, stops, kept) and code_through(track, stops, kept, length).size <= limit
  } else {
    code_through(track, stops, required, length).size > limit
  }

  // Keeping every visit to a place lets retraced stretches fold. But where a hiker has milled
  // about, those visits can crowd out the rest of the hike, so the other way is tried too.
  max_groups = most_places(limit)
  by_place =
    best_cut(track, stops, length, required, limit, rank(track, stops, :by_place, max_groups))
  by_visit =
    best_cut(track, stops, length, required, limit, rank(track, stops, :by_visit, max_groups))
  best = if deviation(track, by_visit) < deviation(track, by_place) { by_visit } else { by_place }

  // Where no cut fits, `best_cut` falls back on the required points without trying them.
  if best == required and code_through(track, stops, required, length).size > limit { return none }
  best
}

// A route with stand-ins, before it's written.
type Draft {
  // The track, with some points moved to their stand-ins.
  moved: List<Point>,
  // The indexes of the route's points.
  kept: List<Size>,
  deviation: Size,
}

// Merges a track's passes, and keeps as many points as fit beside the length.
fn draft_with_stand_ins(
  track: [Point],
  stops: [Stop],
  length: Size?,
  merging: Merging,
  limit: Size,
  tolerance: Size,
) -> Draft {
  proved require track.size > 0, are_in_order(stops, track.size)
  claim never panics
  claim terminates
  claim has_stand_ins(result.moved, track, tolerance) and keeps_required(track, stops, result.kept)
  claim every at in kept_indexes(track, stops, []) { result.moved[at] == track[at] }
  claim is_least_cover(
    result.kept.map(at => result.moved[at]),
    track,
    result.kept,
    result.deviation,
  )

  (ranking, moved) = rank_passes(track, stops, merging, limit, tolerance)
  kept = best_cut(moved, stops, length, kept_indexes(track, stops, []), limit, ranking)
  Draft { moved, kept, deviation: deviation_from(kept.map(at => moved[at]), track, kept) }
}

// Returns the required points, and as many of the highest ranked as fit beside the length.
fn best_cut(
  track: [Point],
  stops: [Stop],
  length: Size?,
  required: [Size],
  limit: Size,
  ranking: Ranking,
) -> List<Size> {
  proved require are_in_order(stops, track.size), keeps_required(track, stops, required)
  proved require ranking.is_of(track.size)
  claim keeps_required(track, stops, result)
  claim result == required or code_through(track, stops, result, length).size <= limit

  // A binary search. An added point can shorten a code by completing a retrace, so this may miss a
  // later cut that fits, but it only returns one that it has tried. It spans as many cuts as the
  // track could have, however few were ranked. That way every limit tries them in the same order,
  // and a larger limit never ends at an earlier cut.
  var best = copy required, low = 0, high = track.size
  while low < high {
    middle = (low + high) / 2
    cut = ranking.cuts.get(middle) else {
      high = middle
      continue
    }

    kept = kept_indexes(track, stops, ranking.order[..cut])
    if code_through(track, stops, kept, length).size <= limit {
      best = kept
      low = middle + 1
    } else {
      high = middle
    }
  }

  best
}

fn code_through(track: [Point], stops: [Stop], kept: [Size], length: Size?) -> Text {
  proved require are_in_order(stops, track.size), keeps_required(track, stops, kept)

  codec.write(route_through(track, stops, kept, length))
}

// Whether a point is within `distance` of one of a route's legs, or of its start if it has no legs.
spec fn is_near_route(point: Point, route: [Point], distance: Int) -> Bool {
  any i in 0..route.size { is_near(point, route[max(i - 1, 0)], route[i], distance) }
}

proof fn route_is_near(route: [Point], track: [Point], kept: [Size], distance: Size) {
  require keeps_required(track, [], kept),
    route.size == kept.size,
    is_cover(route, track, kept, distance)
  claim every point in track { is_near_route(point, route, distance) }
  claim kept.size <= track.size

  prove every at, point in track { is_near_route(point, route, distance) } by {
    leg = kept.find_where(index => index >= at) else 0
    ends_are_near(route[max(leg - 1, 0)], route[leg], point, distance)
  }
}

proof fn whole_track_has_no_deviation(track: [Point], kept: [Size], distance: Size) {
  require are_rising(kept, track.size)
  require is_least_cover(kept.map(at => track[at]), track, kept, distance)
  claim if (every i, at in kept { at == i }) { distance == 0 }
}
