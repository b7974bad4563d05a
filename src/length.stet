// Measures how long a track is, in exact integer arithmetic.

import ./geometry { Square, square_between }
import ./route { Point }

// Distances are added up in this many parts of a unit. Each loses less than one part, so 42 million
// of them lose less than a hundredth of a unit. With more parts, a square wouldn't fit in an i128.
const parts_per_unit = 1 << 32

// The sum of the distances between neighboring points, rounded to the nearest whole number. It's
// none if that's more than a code can hold, which takes over 25 million points.
pub fn length_of(track: [Point]) -> Size? {
  var parts: i128 = 0
  for at in 1..track.size {
    parts += root_in_parts(square_between(track[at - 1], track[at]))
  }

  Size.of((parts + parts_per_unit / 2) / parts_per_unit)
}

// The square root in parts of a unit, rounded down. This is Newton's method, starting from above.
fn root_in_parts(square: Square) -> i128 {
  whole = square.isqrt()
  if whole * whole == square { return i128(whole) * parts_per_unit }

  scaled = i128(square) * parts_per_unit * parts_per_unit
  var root = i128(whole + 1) * parts_per_unit
  while root * root > scaled { root = (root + scaled / root) / 2 }

  root
}
