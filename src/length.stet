// Measures how long a track is, in exact integer arithmetic.

import ./geometry { Square, square_between }
import ./route { Point }

// Distances are added up in this many parts of a unit. With more, a square wouldn't fit in an i128.
const parts_per_unit = 1 << 32

// The grid's diagonal, rounded up.
const longest_leg = 2_828_427_125

// A length is promised to be within 0.51 for up to this many points. Rounding takes 0.5 of that.
// Each leg loses less than one part, so this many lose less than the hundredth that's left.
pub const max_points_for_accuracy = 42_000_000

// A track of up to this many points is sure to have a length that a code can hold. Even if each leg
// is the grid's diagonal, their sum is under 2^56, the largest Size.
pub const max_points_for_sure_length = 25_000_000

// Whether `length` is within 0.51 of the sum of the distances between neighboring points. Those
// needn't be fractions, so this asks for fractions on both sides of each. It's the meaning of
// length in the claims, and shares nothing with the code.
pub spec fn is_length_of(length: Int, track: [Point]) -> Bool {
  any legs: List<i128>, scale: Int { is_length_by(length, track, legs, scale) }
}

// The true sum, times `scale`, is from the sum of `legs` to one more for each of them.
spec fn is_length_by(length: Int, track: [Point], legs: [i128], scale: Int) -> Bool {
  scale > 0
    and legs.size == max(track.size - 1, 0)
    and (every i, leg in legs { is_scaled_distance(leg, track[i], track[i + 1], scale) })
    and (100 * length - 51) * scale <= 100 * legs.sum()
    and 100 * (legs.sum() + legs.size) <= (100 * length + 51) * scale
}

// Whether `leg` is the distance from a to b, times `scale` and rounded down.
spec fn is_scaled_distance(leg: Int, a: Point, b: Point, scale: Int) -> Bool {
  square = (a.x - b.x) * (a.x - b.x) + (a.y - b.y) * (a.y - b.y)
  leg >= 0 and leg * leg <= square * scale * scale < (leg + 1) * (leg + 1)
}

// The sum of the distances between neighboring points, rounded to the nearest whole number. It's
// none if that's more than a code can hold.
pub fn length_of(track: [Point]) -> Size? {
  claim never panics
  claim terminates
  claim if track.size <= max_points_for_sure_length { result is not none }
  claim if track.size <= max_points_for_accuracy and result is some(length) {
    is_length_of(length, track)
  }

  var parts: i128 = 0
  spec var legs = List<i128>()
  for at in 1..track.size {
    invariant legs.size == at - 1 and parts == legs.sum()
    invariant 0 <= parts <= (at - 1) * longest_leg * parts_per_unit

    leg = root_in_parts(square_between(track[at - 1], track[at]))
    parts += leg
    spec legs.push(leg)
  }

  length = (parts + parts_per_unit / 2) / parts_per_unit

  // These are the fractions that the claim says exist.
  prove if track.size <= max_points_for_accuracy {
    is_length_by(length, track, legs, parts_per_unit)
  }

  Size.of(length)
}

// The square root in parts of a unit, rounded down. This is Newton's method, starting from above.
fn root_in_parts(square: Square) -> i128 {
  proved require square < longest_leg * longest_leg
  claim 0 <= result <= longest_leg * parts_per_unit
  claim result * result <= square * parts_per_unit * parts_per_unit < (result + 1) * (result + 1)

  whole = square.isqrt()
  if whole * whole == square { return i128(whole) * parts_per_unit }

  scaled = i128(square) * parts_per_unit * parts_per_unit
  var root = i128(whole + 1) * parts_per_unit
  while root * root > scaled {
    decreases root
    invariant 0 <= root <= longest_leg * parts_per_unit and scaled < (root + 1) * (root + 1)

    proof newton_step(scaled, root)
    root = (root + scaled / root) / 2
  }

  root
}

// From above the root, a step goes down, and never below the root rounded down.
proof fn newton_step(square: Int, root: Int) {
  require 0 <= square < root * root, root > 0

  spec next = (root + square / root) / 2
  claim 0 <= next < root and square < (next + 1) * (next + 1)
}
