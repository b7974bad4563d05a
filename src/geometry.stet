// Measures how far a track strays from a straight leg, in exact integer arithmetic.

import ./route { Point, are_rising }

part proofs/geometry

// How far along a leg something is.
pub spec data Fraction { part: Int, whole: Int }

// Whether some spot on the leg from a to b is within `reach` of p. This is the meaning of distance
// in the claims, and shares nothing with the code.
pub spec fn is_near(p: Point, a: Point, b: Point, reach: Int) -> Bool {
  any along: Fraction { is_near_spot(p, a, b, along, reach) }
}

// Both sides of the comparison are multiplied by `whole`, to keep them exact.
pub spec fn is_near_spot(p: Point, a: Point, b: Point, along: Fraction, reach: Int) -> Bool {
  dx = along.whole * (p.x - a.x) - along.part * (b.x - a.x)
  dy = along.whole * (p.y - a.y) - along.part * (b.y - a.y)
  0 <= along.part <= along.whole
    and along.whole > 0
    and reach >= 0
    and dx * dx + dy * dy <= reach * reach * along.whole * along.whole
}

// Whether each point of the track is within `reach` of the leg that replaces it.
pub spec fn legs_are_near(track: [Point], kept: [Size], reach: Int) -> Bool {
  require are_rising(kept, track.size)

  every leg in 1..kept.size {
    every i in kept[leg - 1]..=kept[leg] {
      is_near(track[i], track[kept[leg - 1]], track[kept[leg]], reach)
    }
  }
}

// Whether `reach` is the least whole number that covers each point's distance to its leg.
pub spec fn is_least_reach(track: [Point], kept: [Size], reach: Int) -> Bool {
  require are_rising(kept, track.size)

  legs_are_near(track, kept, reach) and (reach == 0 or not legs_are_near(track, kept, reach - 1))
}

// Whether two points are within `reach` of each other.
pub spec fn are_near(a: Point, b: Point, reach: Int) -> Bool {
  reach >= 0 and (a.x - b.x) * (a.x - b.x) + (a.y - b.y) * (a.y - b.y) <= reach * reach
}

// Whether `reach` covers a route whose `points` stand for the track's at the indexes `kept`. Each
// of those is within it of its stand-in, and each of the others is within it of its leg.
pub spec fn covers(reach: Int, points: [Point], track: [Point], kept: [Size]) -> Bool {
  require are_rising(kept, track.size), points.size == kept.size

  (every i, at in kept { are_near(track[at], points[i], reach) }) and every leg in 1..kept.size {
    every i in kept[leg - 1] + 1..kept[leg] {
      is_near(track[i], points[leg - 1], points[leg], reach)
    }
  }
}

pub spec fn is_least_cover(reach: Int, points: [Point], track: [Point], kept: [Size]) -> Bool {
  require are_rising(kept, track.size), points.size == kept.size

  covers(reach, points, track, kept) and (reach == 0 or not covers(reach - 1, points, track, kept))
}

pub type Square = Int where it >= 0

pub data Farthest {
  at: Size,
  // The square of its distance from the leg, rounded up.
  square: Square,
}

// Finds the point between `from` and `to` that's farthest from the leg that joins those two. If
// they're all on the leg, it returns `from`.
pub fn farthest(track: [Point], from: Size, to: Size) -> Farthest {
  require from <= to < track.size
  claim never panics
  claim terminates
  claim from <= result.at <= to
  claim every point in track[from..=to] {
    scaled_square(point, track[from], track[to])
      <= scaled_square(track[result.at], track[from], track[to])
  }

  claim every square: Int {
    if square >= 0 {
      (result.square <= square) == leg_is_within(track, from, to, square)
    }
  }

  (a, b) = (track[from], track[to])
  var at = from, largest: i128 = 0
  for i in from + 1..to {
    invariant from <= at <= to and largest == scaled_square(track[at], a, b)
    invariant every j in from..min(i, to) { scaled_square(track[j], a, b) <= largest }

    scaled = scaled_square(track[i], a, b)
    if scaled > largest { (at, largest) = (i, scaled) }
  }

  proof leg_is_no_farther_than_its_start(track[at], a, b)
  Farthest { at, square: Int((largest + scale(a, b) - 1) / scale(a, b)) }
}

// The square of p's distance from the leg is a fraction. This is its numerator over `scale(a, b)`.
fn scaled_square(p: Point, a: Point, b: Point) -> i128 {
  along = (p.x - a.x) * (b.x - a.x) + (p.y - a.y) * (b.y - a.y)
  if along <= 0 { return i128(square_between(p, a)) * scale(a, b) }
  if along >= square_between(a, b) { return i128(square_between(p, b)) * scale(a, b) }
  across = (p.x - a.x) * (b.y - a.y) - (p.y - a.y) * (b.x - a.x)
  i128(across) * across
}

// A loop's leg ends where it starts, and has no length to divide by.
fn scale(a: Point, b: Point) -> Int { max(square_between(a, b), 1) }

pub fn square_between(a: Point, b: Point) -> Square {
  (a.x - b.x) * (a.x - b.x) + (a.y - b.y) * (a.y - b.y)
}

// Whether two points are no more than `reach` apart.
pub fn is_within(a: Point, b: Point, reach: Int) -> Bool {
  claim if reach >= 0 { result == are_near(a, b, reach) }

  square_between(a, b) <= i128(reach) * reach
}

// The greatest distance from a point of the track to the leg that replaces it, rounded up, if only
// the points at the indexes `kept` remain.
pub fn deviation(track: [Point], kept: [Size]) -> Size {
  proved require are_rising(kept, track.size)
  claim legs_are_near(track, kept, result) by {
    // The code compares squares, and the claim speaks of a spot on the leg.
    legs_near_by_squares(track, kept, result)
  }

  // It's the least such number.
  claim if result > 0 { not legs_are_near(track, kept, result - 1) } by {
    legs_near_by_squares(track, kept, max(result - 1, 0))
  }

  root_rounded_up(worst_square(track, kept))
}

// The deviation of a route whose `points` stand for the track's points at the indexes `kept`. It
// covers both how far those were moved, and how far the others are from the legs that replace them.
pub fn deviation_from(points: [Point], track: [Point], kept: [Size]) -> Size {
  proved require are_rising(kept, track.size), points.size == kept.size
  claim never panics
  claim terminates
  claim is_least_cover(result, points, track, kept)

  var moved = copy track, worst_move: Square = 0
  for i, at in kept {
    invariant is_patched(moved, track, kept[..i], points[..i])
    invariant every j in 0..i { square_between(track[kept[j]], points[j]) <= worst_move }

    moved[at] = points[i]
    worst_move = max(worst_move, square_between(track[at], points[i]))
  }

  (by_moves, by_legs) = (root_rounded_up(worst_move), deviation(moved, kept))
  proof least_cover_is_the_larger(points, track, kept, moved, by_moves, by_legs)
  max(by_moves, by_legs)
}

fn root_rounded_up(square: Square) -> Size {
  claim square <= result * result
  claim if result > 0 { (result - 1) * (result - 1) < square }

  root = square.isqrt()
  if root * root == square { root } else { root + 1 }
}

// The square of the deviation, rounded up.
pub fn worst_square(track: [Point], kept: [Size]) -> Square {
  proved require are_rising(kept, track.size)
  claim every square: Int {
    if square >= 0 {
      (result <= square) == legs_are_within(track, kept, kept.size, square)
    }
  }

  var worst: Square = 0
  for leg in 1..kept.size {
    invariant every square: Int {
      if square >= 0 {
        (worst <= square) == legs_are_within(track, kept, leg, square)
      }
    }

    worst = max(worst, farthest(track, kept[leg - 1], kept[leg]).square)
  }

  worst
}
