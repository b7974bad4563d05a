// Measures how far a track strays from a straight leg, in exact integer arithmetic.

import ./route { Point }

pub type Square = Int where it >= 0

pub data Farthest {
  at: Size,
  // The square of its distance from the leg, rounded up.
  square: Square,
}

// Finds the point between `from` and `to` that's farthest from the leg that joins those two. If
// they're all on the leg, it returns `from`.
pub fn farthest(track: [Point], from: Size, to: Size) -> Farthest {
  require from <= to < track.size

  (a, b) = (track[from], track[to])
  var at = from, largest: i128 = 0
  for i in from + 1..to {
    scaled = scaled_square(track[i], a, b)
    if scaled > largest { (at, largest) = (i, scaled) }
  }

  Farthest { at, square: Int((largest + scale(a, b) - 1) / scale(a, b)) }
}

// The square of p's distance from the leg is a fraction. This is its numerator over `scale(a, b)`.
fn scaled_square(p: Point, a: Point, b: Point) -> i128 {
  along = (p.x - a.x) * (b.x - a.x) + (p.y - a.y) * (b.y - a.y)
  if along <= 0 { return i128(square_between(p, a)) * scale(a, b) }
  if along >= square_between(a, b) { return i128(square_between(p, b)) * scale(a, b) }
  across = (p.x - a.x) * (b.y - a.y) - (p.y - a.y) * (b.x - a.x)
  i128(across) * across
}

// A loop's leg ends where it starts, and has no length to divide by.
fn scale(a: Point, b: Point) -> Int { max(square_between(a, b), 1) }

fn square_between(a: Point, b: Point) -> Square {
  (a.x - b.x) * (a.x - b.x) + (a.y - b.y) * (a.y - b.y)
}

// The greatest distance from a point of the track to the leg that replaces it, rounded up, if only
// the points at the indexes `kept` remain.
pub fn deviation(track: [Point], kept: [Size]) -> Size {
  var worst: Square = 0
  for leg in 1..kept.size {
    worst = max(worst, farthest(track, kept[leg - 1], kept[leg]).square)
  }

  root = worst.isqrt()
  if root * root == worst { root } else { root + 1 }
}
