// Encodes a suggested hike as link-safe text within a length limit, and decodes it again.

import ./src/codec
import ./src/errors { DecodeError, EncodeError }
import ./src/route { Point, Route, Stop, misplaced_stop }

pub data Encoded {
  // ASCII letters and digits, and no more of them than the limit.
  code: Text,
}

// Encodes a track and its stops in at most `limit` characters.
export fn encode(track: [Point], stops: [Stop], limit: Size) -> Encoded fails EncodeError {
  if track.is_empty() { fail :empty_track }
  if misplaced_stop(stops, track.size) is some(index) { fail :misplaced_stop(index) }

  code = codec.write(Route { points: track, stops })
  if code.size > limit { fail :too_long(code.size) }
  Encoded { code }
}

// Decodes a code from anyone. A short code can hold any number of laps, so `max_points` bounds the
// time and memory that this takes. Pass the size of the longest track that you'd encode.
export fn decode(code: Str, max_points: Size) -> Route fails DecodeError {
  codec.read(code, max_points)
}
