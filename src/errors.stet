// Why a code can't be decoded.
pub type DecodeError =
  // The byte at this offset isn't an ASCII letter or digit.
  | bad_character(Size)
  // The end of the code is missing.
  | cut_short
  // The code doesn't describe a route.
  | malformed

DecodeError is Shown {
  fn text(self) -> Text {
    match self {
      :bad_character(at) => "the code has something other than a letter or a digit at offset {at}"
      :cut_short => "the end of the code is missing"
      :malformed => "the code doesn't describe a route"
    }
  }
}
