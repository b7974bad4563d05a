// Measures how far a track strays from a straight leg, in exact integer arithmetic.

import ./route { Point, are_rising }

part proofs/geometry

// How far along a leg something is.
pub spec data Fraction { part: Int, whole: Int }

// Whether some spot on the leg from a to b is within `distance` of p. This is the meaning of
// distance in the claims, and shares nothing with the code.
pub spec fn is_near(p: Point, a: Point, b: Point, distance: Int) -> Bool {
  any along: Fraction { is_near_spot(p, a, b, along, distance) }
}

// Both sides of the comparison are multiplied by `whole`, to keep them exact.
pub spec fn is_near_spot(p: Point, a: Point, b: Point, along: Fraction, distance: Int) -> Bool {
  dx = along.whole * (p.x - a.x) - along.part * (b.x - a.x)
  dy = along.whole * (p.y - a.y) - along.part * (b.y - a.y)
  0 <= along.part <= along.whole
    and along.whole > 0
    and distance >= 0
    and dx * dx + dy * dy <= distance * distance * along.whole * along.whole
}

// Whether a point is within `distance` of one of a route's legs, or of its start if it has no legs.
pub spec fn is_near_route(point: Point, route: [Point], distance: Int) -> Bool {
  any i in 0..route.size { is_near(point, route[max(i - 1, 0)], route[i], distance) }
}

// Whether two points are within `distance` of each other.
pub spec fn are_near(a: Point, b: Point, distance: Int) -> Bool {
  distance >= 0 and (a.x - b.x) * (a.x - b.x) + (a.y - b.y) * (a.y - b.y) <= distance * distance
}

// Whether `distance` covers a route whose `points` stand for the track's at the indexes `kept`.
// Each of those is that near to the point that stands for it, which may be itself, and each of the
// others is that near to the leg that replaces it.
pub spec fn is_cover(points: [Point], track: [Point], kept: [Size], distance: Int) -> Bool {
  require are_rising(kept, track.size), points.size == kept.size

  (every i, at in kept { are_near(track[at], points[i], distance) }) and every leg in 1..kept.size {
    every i in kept[leg - 1] + 1..kept[leg] {
      is_near(track[i], points[leg - 1], points[leg], distance)
    }
  }
}

// Whether `distance` is the least whole number that covers a route. This is the meaning of
// deviation in the claims.
pub spec fn is_least_cover(points: [Point], track: [Point], kept: [Size], distance: Int) -> Bool {
  require are_rising(kept, track.size), points.size == kept.size

  is_cover(points, track, kept, distance)
    and (distance == 0 or not is_cover(points, track, kept, distance - 1))
}

pub type Square = Int where it >= 0

pub data Farthest {
  at: Size,
  // The square of its distance from the leg, rounded up.
  square: Square,
}

// Finds the point between `from` and `to` that's farthest from the leg that joins those two. If
// they're all on the leg, it returns `from`.
pub fn farthest(track: [Point], from: Size, to: Size) -> Farthest {
  require from <= to < track.size
  claim never panics
  claim terminates
  claim from <= result.at <= to
  claim every point in track[from..=to] {
    scaled_square(point, track[from], track[to])
      <= scaled_square(track[result.at], track[from], track[to])
  }

  claim every square: Int {
    if square >= 0 {
      (result.square <= square) == leg_is_within(track, from, to, square)
    }
  }

  (a, b) = (track[from], track[to])
  var at = from, largest: i128 = 0
  for i in from + 1..to {
    invariant from <= at <= to and largest == scaled_square(track[at], a, b)
    invariant every j in from..min(i, to) { scaled_square(track[j], a, b) <= largest }

    scaled = scaled_square(track[i], a, b)
    if scaled > largest { (at, largest) = (i, scaled) }
  }

  proof leg_is_no_farther_than_its_start(track[at], a, b)
  Farthest { at, square: Int((largest + scale(a, b) - 1) / scale(a, b)) }
}

// The square of p's distance from the leg is a fraction. This is its numerator over `scale(a, b)`.
fn scaled_square(p: Point, a: Point, b: Point) -> i128 {
  along = (p.x - a.x) * (b.x - a.x) + (p.y - a.y) * (b.y - a.y)
  if along <= 0 { return i128(square_between(p, a)) * scale(a, b) }
  if along >= square_between(a, b) { return i128(square_between(p, b)) * scale(a, b) }
  across = (p.x - a.x) * (b.y - a.y) - (p.y - a.y) * (b.x - a.x)
  i128(across) * across
}

// A loop's leg ends where it starts, and has no length to divide by.
fn scale(a: Point, b: Point) -> Int { max(square_between(a, b), 1) }

pub fn square_between(a: Point, b: Point) -> Square {
  (a.x - b.x) * (a.x - b.x) + (a.y - b.y) * (a.y - b.y)
}

// Whether two points are no more than `distance` apart.
pub fn is_within(a: Point, b: Point, distance: Int) -> Bool {
  claim if distance >= 0 { result == are_near(a, b, distance) }

  square_between(a, b) <= i128(distance) * distance
}

// The greatest distance from a point of the track to the leg that replaces it, rounded up, if only
// the points at the indexes `kept` remain.
pub fn deviation(track: [Point], kept: [Size]) -> Size {
  proved require are_rising(kept, track.size)

  spec points = kept.map(at => track[at])
  claim is_least_cover(points, track, kept, result) by {
    // The code compares squares, and the claim speaks of a spot on the leg.
    cover_by_squares(points, track, kept, track, result)
    cover_by_squares(points, track, kept, track, max(result - 1, 0))
  }

  root_rounded_up(worst_square(track, kept))
}

// The deviation of a route whose `points` stand for the track's points at the indexes `kept`. It
// covers both how far those were moved, and how far the others are from the legs that replace them.
pub fn deviation_from(points: [Point], track: [Point], kept: [Size]) -> Size {
  proved require are_rising(kept, track.size), points.size == kept.size
  claim never panics
  claim terminates
  claim is_least_cover(points, track, kept, result)

  var moved = copy track, worst_move: Square = 0
  for i, at in kept {
    invariant is_patched(moved, track, kept[..i], points[..i])
    invariant every j in 0..i { square_between(track[kept[j]], points[j]) <= worst_move }
    invariant worst_move == 0
      or any j in 0..i { square_between(track[kept[j]], points[j]) == worst_move }

    moved[at] = points[i]
    worst_move = max(worst_move, square_between(track[at], points[i]))
  }

  least = root_rounded_up(max(worst_move, worst_square(moved, kept)))
  proof cover_by_squares(points, track, kept, moved, least)
  proof cover_by_squares(points, track, kept, moved, max(least - 1, 0))
  least
}

fn root_rounded_up(square: Square) -> Size {
  claim square <= result * result
  claim if result > 0 { (result - 1) * (result - 1) < square }

  root = square.isqrt()
  if root * root == square { root } else { root + 1 }
}

// The square of the deviation, rounded up.
pub fn worst_square(track: [Point], kept: [Size]) -> Square {
  proved require are_rising(kept, track.size)
  claim every square: Int {
    if square >= 0 {
      (result <= square) == legs_are_within(track, kept, kept.size, square)
    }
  }

  var worst: Square = 0
  for leg in 1..kept.size {
    // `worst` is the least square that covers the legs so far.
    invariant every square: Int {
      if square >= 0 {
        (worst <= square) == legs_are_within(track, kept, leg, square)
      }
    }

    worst = max(worst, farthest(track, kept[leg - 1], kept[leg]).square)
  }

  worst
}
