// Encodes a suggested hike as link-safe text within a length limit, and decodes it again.

import ./src/codec
import ./src/errors { DecodeError, EncodeError }
import ./src/geometry { deviation }
import ./src/ranking { rank }
import ./src/route { Point, Route, Stop, misplaced_stop }
import ./src/thinning { kept_indexes, route_through }

pub data Encoded {
  // ASCII letters and digits, and no more of them than the limit.
  code: Text,
  // The greatest distance from a point of the track to the leg that replaced it, rounded up to a
  // whole unit of the grid. No point of the track is farther than this from the decoded route.
  deviation: Size,
}

// Encodes a track and its stops in at most `limit` characters. If the whole track won't fit, the
// points that matter least to its shape are dropped, but never the start, the finish or a stop.
export fn encode(track: [Point], stops: [Stop], limit: Size) -> Encoded fails EncodeError {
  if track.is_empty() { fail :empty_track }
  if misplaced_stop(stops, track.size) is some(index) { fail :misplaced_stop(index) }

  required = kept_indexes(track, stops, [])
  needed = code_through(track, stops, required).size
  if needed > limit { fail :too_long(needed) }

  kept = most_that_fit(track, stops, required, limit)
  Encoded { code: code_through(track, stops, kept), deviation: deviation(track, kept) }
}

// Decodes a code from anyone. A short code can hold any number of laps, so `max_points` bounds the
// time and memory that this takes. Pass the size of the longest track that you'd encode.
export fn decode(code: Str, max_points: Size) -> Route fails DecodeError {
  codec.read(code, max_points)
}

// Returns the indexes of the points to keep, given that the required ones fit.
fn most_that_fit(track: [Point], stops: [Stop], required: [Size], limit: Size) -> List<Size> {
  all: List<Size> = List.filled_by(track.size, at => at)
  if code_through(track, stops, all).size <= limit { return all }

  // The first step to a place takes at least two characters.
  ranking = rank(track, required, max_places: limit / 2)

  // A binary search. An added point can shorten a code by completing a retrace, so this may miss a
  // later cut that fits, but it only returns one that it has tried.
  var best = copy required, low = 0, high = ranking.cuts.size
  while low < high {
    middle = (low + high) / 2
    kept = kept_indexes(track, stops, ranking.order[..ranking.cuts[middle]])
    if code_through(track, stops, kept).size <= limit {
      best = kept
      low = middle + 1
    } else {
      high = middle
    }
  }

  best
}

fn code_through(track: [Point], stops: [Stop], kept: [Size]) -> Text {
  codec.write(route_through(track, stops, kept))
}
