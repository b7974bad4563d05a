// Why comparing scaled squares is the same as looking for a near spot on the leg.
part of geometry

spec fn leg_is_within(track: [Point], from: Int, to: Int, square: Int) -> Bool {
  require 0 <= from <= to < track.size

  every i in from..=to {
    scaled_square(track[i], track[from], track[to]) <= square * scale(track[from], track[to])
  }
}

spec fn legs_are_within(track: [Point], kept: [Size], end: Int, square: Int) -> Bool {
  require are_rising(kept, track.size)

  every leg in 1..min(end, kept.size) { leg_is_within(track, kept[leg - 1], kept[leg], square) }
}

proof fn near_by_square(p: Point, a: Point, b: Point, distance: Int) {
  require distance >= 0
  claim is_near(p, a, b, distance) == (scaled_square(p, a, b) <= distance * distance * scale(a, b))

  corner = corner_of(p, a, b)
  corner_is_measured(p, a, b, distance * distance)
  if corner.is_within(distance * distance) {
    nearest_is_within(corner, distance * distance)
    corner_gives_gap(p, a, b, corner.nearest(), distance)
  } else {
    prove every along: Fraction { not is_near_spot(p, a, b, along, distance) } by {
      if corner.spot_is_within(along, distance * distance) {
        none_is_nearer(corner, along, distance * distance)
      }
    }
  }
}

// All that matters of the lines from a to p and from a to b: the squares of their lengths, and
// their dot product. The algebra below is done on these three numbers.
spec data Corner { point: Int, leg: Int, dot: Int }

spec fn corner_of(p: Point, a: Point, b: Point) -> Corner {
  Corner {
    point: (p.x - a.x) * (p.x - a.x) + (p.y - a.y) * (p.y - a.y),
    leg: (b.x - a.x) * (b.x - a.x) + (b.y - a.y) * (b.y - a.y),
    dot: (p.x - a.x) * (b.x - a.x) + (p.y - a.y) * (b.y - a.y),
  }
}

spec fn Corner.is_within(self, square: Int) -> Bool {
  if @dot <= 0 { return @point <= square }
  if @dot >= @leg { return @point - 2 * @dot + @leg <= square }
  @point * @leg - @dot * @dot <= square * @leg
}

spec fn Corner.gap(self, along: Fraction) -> Int {
  Fraction { part, whole } = along
  whole * whole * @point - 2 * whole * part * @dot + part * part * @leg
}

spec fn Corner.spot_is_within(self, along: Fraction, square: Int) -> Bool {
  0 <= along.part <= along.whole
    and along.whole > 0
    and @gap(along) <= square * along.whole * along.whole
}

spec fn Corner.nearest(self) -> Fraction {
  if @dot <= 0 { return Fraction { part: 0, whole: 1 } }
  if @dot >= @leg { return Fraction { part: 1, whole: 1 } }
  Fraction { part: @dot, whole: @leg }
}

proof fn corner_is_measured(p: Point, a: Point, b: Point, square: Int) {
  claim corner_of(p, a, b).is_within(square) == (scaled_square(p, a, b) <= square * scale(a, b))
  claim corner_of(p, a, b).leg >= 0

  corner = corner_of(p, a, b)
  across = (p.x - a.x) * (b.y - a.y) - (p.y - a.y) * (b.x - a.x)
  prove square_between(p, a) == corner.point and square_between(a, b) == corner.leg
  prove square_between(p, b) == corner.point - 2 * corner.dot + corner.leg
  prove across * across == corner.point * corner.leg - corner.dot * corner.dot
  factor_cancels(square_between(p, a), square, scale(a, b))
  factor_cancels(square_between(p, b), square, scale(a, b))
}

// So the square of a distance to a leg fits in an Int.
proof fn leg_is_no_farther_than_its_start(p: Point, a: Point, b: Point) {
  claim scaled_square(p, a, b) <= square_between(p, a) * scale(a, b)

  corner_is_measured(p, a, b, square_between(p, a))
}

proof fn corner_gives_gap(p: Point, a: Point, b: Point, along: Fraction, distance: Int) {
  require distance >= 0
  claim is_near_spot(p, a, b, along, distance)
    == corner_of(p, a, b).spot_is_within(along, distance * distance)
}

proof fn nearest_is_within(corner: Corner, square: Int) {
  require corner.is_within(square)
  claim corner.spot_is_within(corner.nearest(), square)
}

proof fn none_is_nearer(corner: Corner, along: Fraction, square: Int) {
  require corner.leg >= 0, corner.spot_is_within(along, square)
  claim corner.is_within(square)

  Corner { point, leg, dot } = corner
  Fraction { part, whole } = along
  gap = corner.gap(along)
  if dot <= 0 {
    // The point is behind the leg's start, and no spot is nearer than that.
    prove gap >= point * whole * whole
  } else if dot >= leg {
    // It's past the leg's end, so the gap only shrinks on the way there.
    prove 2 * whole * dot >= (whole + part) * leg
  } else {
    // It's beside the leg. By Pythagoras, any miss along the leg adds to the distance across it.
    miss = whole * dot - part * leg
    prove gap * leg == (point * leg - dot * dot) * whole * whole + miss * miss
    factor_cancels(gap, square * whole * whole, leg)
  }
}

proof fn factor_cancels(a: Int, b: Int, factor: Int) {
  require factor > 0
  claim (a * factor <= b * factor) == (a <= b)
}

// Whether `moved` is the track with `points` at the indexes `kept`, and nothing else changed.
spec fn is_patched(moved: [Point], track: [Point], kept: [Size], points: [Point]) -> Bool {
  moved.size == track.size
    and points.size == kept.size
    and (every i, at in kept { at < moved.size and moved[at] == points[i] })
    and every at in 0..track.size { kept.has(at) or moved[at] == track[at] }
}

// A distance covers a route exactly when it covers each move, and its square covers the legs of the
// moved track.
proof fn cover_by_squares(
  points: [Point],
  track: [Point],
  kept: [Size],
  moved: [Point],
  distance: Int,
) {
  require are_rising(kept, track.size), is_patched(moved, track, kept, points), distance >= 0

  spec covers_moves = every i, at in kept { are_near(track[at], points[i], distance) }
  claim is_cover(points, track, kept, distance)
    == (covers_moves and legs_are_within(moved, kept, kept.size, distance * distance))

  prove every p: Point, a: Point, b: Point {
    is_near(p, a, b, distance) == (scaled_square(p, a, b) <= distance * distance * scale(a, b))
  } by {
    near_by_square(p, a, b, distance)
  }

  prove every a: Point, b: Point { is_near(a, a, b, distance) and is_near(b, a, b, distance) } by {
    ends_are_near(a, b, a, distance)
  }

  prove every leg in 1..kept.size {
    every i in kept[leg - 1] + 1..kept[leg] { moved[i] == track[i] }
  }
}

// A point that's near an end of a leg is near the leg.
pub proof fn ends_are_near(a: Point, b: Point, p: Point, distance: Int) {
  claim if are_near(p, a, distance) or are_near(p, b, distance) { is_near(p, a, b, distance) }

  prove is_near_spot(p, a, b, Fraction { part: 0, whole: 1 }, distance) == are_near(p, a, distance)
  prove is_near_spot(p, a, b, Fraction { part: 1, whole: 1 }, distance) == are_near(p, b, distance)
}
