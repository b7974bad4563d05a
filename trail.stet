// Encodes a suggested hike as link-safe text within a length limit, and decodes it again.

import ./src/codec
import ./src/errors { DecodeError, EncodeError }
import ./src/geometry { deviation, ends_are_near, is_cover, is_least_cover, is_near_route }
import ./src/length { is_length_of, length_of, max_points_for_accuracy, max_points_for_sure_length }
import ./src/route {
  Point, Route, Stop, are_in_order, are_rising, is_first_misplaced, misplaced_stop, stops_size,
}
import ./src/search { Draft, draft_with_stand_ins, most_that_fit }
import ./src/thinning {
  code_through, has_required, keeps_required, kept_indexes, route_through, stands_for,
}

part src/proofs/trail

pub data Encoded {
  // ASCII letters and digits, and no more of them than the limit.
  code: Text,
  // The greatest distance from a point of the track to the leg or the stand-in that replaced it,
  // rounded up to a whole unit of the grid. No point of the track is farther than this from the
  // decoded route.
  deviation: Size,
}

// Encodes a track, its stops and its length in at most `limit` characters. If the whole track won't
// fit, the points that matter least to its shape are dropped, but never the start, the finish or a
// stop. The length is left out only if those leave no room for it. A track that takes no more room
// than they do is always kept whole.
export fn encode(track: [Point], stops: [Stop], limit: Size) -> Encoded fails EncodeError {
  // **Every call returns or is refused.**
  claim never panics
  claim terminates

  // **It fits a link.**
  claim if succeeds { result.code.size <= limit }
  claim if succeeds {
    every byte in result.code.bytes { byte.is_letter() or byte.is_digit() }
  }

  // **The start, the finish and the stops survive, and no point is farther off than reported.**
  claim if succeeds {
    every max_points: Size {
      if max_points >= track.size {
        route = decode(result.code, max_points)
        has_required(route, track, stops)
          and every point in track { is_near_route(point, route.points, result.deviation) }
      }
    }
  }

  // **A larger `max_points` gives the same route,** so the claims below hold for those too.
  claim if succeeds {
    every max_points: Size {
      if max_points >= track.size {
        decode(result.code, max_points) succeeds
          and decode(result.code, max_points) == decode(result.code, track.size)
      }
    }
  }

  // **The route is some of the track's points, and the deviation is the least that covers it.**
  claim if succeeds {
    route = decode(result.code, track.size)
    any kept: List<Size> {
      stands_for(route, track, stops, kept, 0)
        and is_least_cover(route.points, track, kept, result.deviation)
    }
  }

  // **A length is that of the whole track.**
  claim if succeeds and track.size <= max_points_for_accuracy {
    if decode(result.code, track.size).length is some(length) { is_length_of(length, track) }
  }

  // **There's a length if the start, the finish and the stops leave room for it.**
  claim if succeeds and track.size <= max_points_for_sure_length {
    required = kept_indexes(track, stops, [])
    if code_through(track, stops, required, length_of(track)).size <= limit {
      decode(result.code, track.size).length is not none
    }
  }

  // **A track that fits is kept whole, unless it's refused.**
  claim if succeeds {
    whole = Route { points: track, stops, length: length_of(track) }
    if codec.write(whole).size <= limit { decode(result.code, track.size) == whole }
  }

  claim if succeeds {
    whole = Route { points: track, stops, length: length_of(track) }
    if codec.write(whole).size <= limit { result.deviation == 0 }
  }

  // **So is one that takes no more than its required points do, though its length may not fit.**
  claim if succeeds {
    whole = Route { points: track, stops }
    needed = code_through(track, stops, kept_indexes(track, stops, []), none).size
    if codec.write(whole) returns code and code.size <= needed {
      has_room = codec.write(Route { ..whole, length: length_of(track) }).size <= limit
      result.deviation == 0 and (has_room or decode(result.code, track.size) == whole)
    }
  }

  // **A code that was cut anywhere is refused.**
  claim if succeeds {
    every cut: Str, max_points: Size {
      if cut.size < result.code.size and result.code.starts_with(cut) {
        decode(cut, max_points) fails :cut_short
      }
    }
  }

  // **A valid hike is refused exactly when its required points won't fit.**
  claim if track.size > 0 and are_in_order(stops, track.size) {
    needed = code_through(track, stops, kept_indexes(track, stops, []), none).size
    if needed > limit { fails :too_long(size) and size == needed } else { succeeds }
  } else if track.size == 0 {
    fails :empty_track
  } else {
    fails :misplaced_stop(index) and is_first_misplaced(stops, track.size, index)
  }

  if track.is_empty() { fail :empty_track }
  if misplaced_stop(stops, track.size) is some(index) { fail :misplaced_stop(index) }

  required = kept_indexes(track, stops, [])
  needed = code_through(track, stops, required, none).size
  if needed > limit { fail :too_long(needed) }

  Contents { kept, length } = what_to_send(track, stops, length_of(track), required, limit)
  encoded = Encoded {
    code: code_through(track, stops, kept, length),
    deviation: deviation(track, kept),
  }

  proof route_is_near(kept.map(at => track[at]), track, kept, encoded.deviation)
  proof whole_track_has_no_deviation(track, kept, encoded.deviation)

  // These are the indexes that the claim on the route's points says exist.
  prove stands_for(decode(encoded.code, track.size), track, stops, kept, 0)
  encoded
}

// Encodes a recorded track, whose passes over one path never repeat exactly. A point may be
// replaced by a stand-in, which is another of the track's points within `tolerance` of it, so that
// the passes fold. Unless that makes the deviation smaller, the answer is `encode`'s.
export fn encode_recorded(track: [Point], stops: [Stop], limit: Size, tolerance: Size) -> Encoded
    fails EncodeError {
  // **Every call returns or is refused.**
  claim never panics
  claim terminates

  // **A tolerance never brings a refusal or a larger deviation, and changes nothing else.**
  claim if encode(track, stops, limit) returns plain {
    succeeds and (result == plain or (tolerance > 0 and result.deviation < plain.deviation))
  } else {
    encode(track, stops, limit) fails refusal and fails same and same == refusal
  }

  // **It fits a link.**
  claim if succeeds { result.code.size <= limit }
  claim if succeeds {
    every byte in result.code.bytes { byte.is_letter() or byte.is_digit() }
  }

  // **The start, the finish and the stops aren't moved, and no point is farther off than
  // reported.**
  claim if succeeds {
    every max_points: Size {
      if max_points >= track.size {
        route = decode(result.code, max_points)
        has_required(route, track, stops)
          and every point in track { is_near_route(point, route.points, result.deviation) }
      }
    }
  }

  // **A larger `max_points` gives the same route,** so the claims below hold for those too.
  claim if succeeds {
    every max_points: Size {
      if max_points >= track.size {
        decode(result.code, max_points) == decode(result.code, track.size)
      }
    }
  }

  // **No point is moved farther than the tolerance, and the deviation is the least that covers each
  // point that was moved or dropped.**
  claim if succeeds {
    route = decode(result.code, track.size)
    any kept: List<Size> {
      stands_for(route, track, stops, kept, tolerance)
        and is_least_cover(route.points, track, kept, result.deviation)
    }
  }

  // **A length is that of the whole track.**
  claim if succeeds and track.size <= max_points_for_accuracy {
    if decode(result.code, track.size).length is some(length) { is_length_of(length, track) }
  }

  // **There's a length if the start, the finish and the stops leave room for it.**
  claim if succeeds and track.size <= max_points_for_sure_length {
    required = kept_indexes(track, stops, [])
    if code_through(track, stops, required, length_of(track)).size <= limit {
      decode(result.code, track.size).length is not none
    }
  }

  // **A track that fits is kept whole, with no stand-ins, unless it's refused.**
  claim if succeeds {
    whole = Route { points: track, stops, length: length_of(track) }
    if codec.write(whole).size <= limit { decode(result.code, track.size) == whole }
  }

  // **So is one that takes no more than its required points do, though its length may not fit.**
  claim if succeeds {
    whole = Route { points: track, stops }
    needed = code_through(track, stops, kept_indexes(track, stops, []), none).size
    if codec.write(whole) returns code and code.size <= needed {
      has_room = codec.write(Route { ..whole, length: length_of(track) }).size <= limit
      result.deviation == 0 and (has_room or decode(result.code, track.size) == whole)
    }
  }

  // **A code that was cut anywhere is refused.**
  claim if succeeds {
    every cut: Str, max_points: Size {
      if cut.size < result.code.size and result.code.starts_with(cut) {
        decode(cut, max_points) fails :cut_short
      }
    }
  }

  plain = encode(track, stops, limit)
  if tolerance == 0 or plain.deviation == 0 { return plain }

  // Each way of merging folds some recordings that the other doesn't. Both are tried even if the
  // first does well, or a larger limit could skip the better one, and give a larger deviation.
  length = length_of(track)
  by_pass = draft_with_stand_ins(track, stops, length, :by_pass, limit, tolerance)
  by_leg = draft_with_stand_ins(track, stops, length, :by_leg, limit, tolerance)

  // On a tie, merging by pass wins.
  draft = if by_leg.deviation < by_pass.deviation { by_leg } else { by_pass }
  Draft { moved, kept, .. } = draft
  merged = Encoded { code: code_through(moved, stops, kept, length), deviation: draft.deviation }

  // These are the route and the indexes that the claims speak of.
  spec route = route_through(moved, stops, kept, length)
  proof route_is_near(route.points, track, kept, merged.deviation)
  prove has_required(route, track, stops) and stands_for(route, track, stops, kept, tolerance)
  prove every max_points: Size {
    if max_points >= track.size {
      decode(merged.code, max_points) succeeds and decode(merged.code, max_points) == route
    }
  }

  if merged.code.size <= limit and merged.deviation < plain.deviation { merged } else { plain }
}

// Decodes a code from anyone. A short code can hold any number of laps, so `max_points` bounds the
// time and memory that this takes. Pass the size of the longest track that you'd encode.
export fn decode(code: Str, max_points: Size) -> Route fails DecodeError {
  // **Any code is safe to decode.**
  claim never panics
  claim terminates
  claim if succeeds { 1 <= result.points.size <= max_points }
  claim if succeeds { are_in_order(result.stops, result.points.size) }
  claim if succeeds { stops_size(result.stops) <= 4 * code.size }

  // **No length is made up for a link that was sent before codes had one.** Those begin with b.
  claim if succeeds and code.starts_with("b") { result.length is none }

  codec.read(code, max_points)
}

// What a link holds: the track's points at the indexes `kept`, and perhaps its length.
type Contents { kept: List<Size>, length: Size? }

// The rule for tight links, which says what gives way to what.
fn what_to_send(
  track: [Point],
  stops: [Stop],
  length: Size?,
  required: [Size],
  limit: Size,
) -> Contents {
  proved require are_in_order(stops, track.size), keeps_required(track, stops, required)
  claim keeps_required(track, stops, result.kept)

  // It fits, if the required points fit alone.
  claim if code_through(track, stops, required, none) returns bare
      and bare.size <= limit
      and code_through(track, stops, result.kept, result.length) returns code {
    code.size <= limit
  }

  // The length goes only if the required points leave no room for it.
  claim result.length == length
    or (result.length is none and code_through(track, stops, required, length).size > limit)

  // A track is kept whole if it fits, or if it takes no more than its required points do.
  spec whole = Route { points: track, stops, length }
  spec sent = route_through(track, stops, result.kept, result.length)
  spec keeps_all = every i, at in result.kept { at == i }
  claim if codec.write(whole).size <= limit { keeps_all and sent == whole }
  claim if codec.write(Route { points: track, stops }) returns code
      and code.size <= code_through(track, stops, required, none).size {
    keeps_all and (codec.write(whole).size <= limit or sent == Route { points: track, stops })
  }

  all: List<Size> = List.filled_by(track.size, at => at)
  prove every stop in stops { all[stop.at] == stop.at }
  prove route_through(track, stops, all, length) == Route { points: track, stops, length }
  prove route_through(track, stops, all, none) == Route { points: track, stops }
  whole_size = code_through(track, stops, all, length).size
  if whole_size <= limit { return Contents { kept: all, length } }

  // Laps may fold into less room than their stops alone take, and then only the length has to go.
  // It adds as much to any route, so it doesn't change which of the two is shorter.
  required_size = code_through(track, stops, required, length).size
  proof codec.length_adds_its_size(route_through(track, stops, required), length)
  proof codec.length_adds_its_size(Route { points: track, stops }, length)
  if whole_size <= required_size { return Contents { kept: all, length: none } }

  // Otherwise points give way to the length, and the length gives way to the required points.
  match most_that_fit(track, stops, length, required, limit) {
    some(kept) => Contents { kept, length }
    none => Contents { kept: required, length: none }
  }
}
