// Why a code can't be decoded.
pub type DecodeError =
  // The byte at this offset isn't an ASCII letter or digit.
  | bad_character(Size)
  // The end of the code is missing.
  | cut_short
  // The code is in a format that this library doesn't know.
  | unknown_version
  // The code doesn't describe a route.
  | malformed
  // The route has more points than this, which is the caller's `max_points`.
  | too_many_points(Size)

DecodeError is Shown {
  fn text(self) -> Text {
    match self {
      :bad_character(at) => "the code has something other than a letter or a digit at offset {at}"
      :cut_short => "the end of the code is missing"
      :unknown_version => "the code is in an unknown format"
      :malformed => "the code doesn't describe a route"
      :too_many_points(most) => "the route has more points than max_points, which is {most}"
    }
  }
}
