// Why a code can't be decoded.
pub type DecodeError =
  // The byte at this offset isn't an ASCII letter or digit.
  | bad_character(Size)
  // The end of the code is missing.
  | cut_short
  // The code doesn't describe a route.
  | malformed
  // The route has more points than this, which is the caller's `max_points`.
  | too_many_points(Size)

DecodeError is Shown {
  fn text(self) -> Text {
    match self {
      :bad_character(at) => "the code has something other than a letter or a digit at offset {at}"
      :cut_short => "the end of the code is missing"
      :malformed => "the code doesn't describe a route"
      :too_many_points(most) => "the route has more points than max_points, which is {most}"
    }
  }
}
