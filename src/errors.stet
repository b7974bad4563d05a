// Why a hike can't be encoded.
pub type EncodeError =
  // The track has no points.
  | empty_track
  // The stop with this index is past the end of the track, or earlier than the stop before it.
  | misplaced_stop(Size)
  // The start, the finish and the stops alone take this many characters, which is over the limit.
  | too_long(needed: Size)

EncodeError is Shown {
  fn text(self) -> Text {
    match self {
      :empty_track => "the track has no points"
      :misplaced_stop(index) => "the stop at index {index} is off the track or out of order"
      :too_long(needed) => "the start, finish and stops alone need {needed} characters"
    }
  }
}

// Why a code can't be decoded.
pub type DecodeError =
  // The byte at this offset isn't an ASCII letter or digit.
  | bad_character(Size)
  // The end of the code is missing.
  | cut_short
  // The code is in a format that this library doesn't know.
  | unknown_version
  // The code doesn't describe a route.
  | malformed
  // The route has more points than this, which is the caller's `max_points`.
  | too_many_points(Size)

DecodeError is Shown {
  fn text(self) -> Text {
    match self {
      :bad_character(at) => "the code has something other than a letter or a digit at offset {at}"
      :cut_short => "the end of the code is missing"
      :unknown_version => "the code is in an unknown format"
      :malformed => "the code doesn't describe a route"
      :too_many_points(most) => "the route has more points than max_points, which is {most}"
    }
  }
}
