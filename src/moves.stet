// Describes a list of points by the moves that add them, and follows those moves.

import ./errors { DecodeError }
import ./route { Coordinate, Point, max_coordinate }

pub type Offset = Int where -2 * max_coordinate <= it <= 2 * max_coordinate
pub type Direction = forward | backward

// Adds `count` points that were visited before, starting with the one that's `back` from the end.
// Going forward, it may run on into the points that it has added, so one retrace holds many laps.
pub data Retrace { direction: Direction, back: Size, count: Size }

pub type Move =
  // Adds one point, at this offset from the last one. The first step is from (0, 0).
  | step(dx: Offset, dy: Offset)
  | retrace(Retrace)

// The point that the next step starts from.
pub fn position(points: [Point]) -> Point { points.last() else Point { x: 0, y: 0 } }

// The index that's `distance` points on from `start`.
pub fn Direction.advance(self, start: Size, distance: Size) -> Int {
  match self {
    :forward => start + distance
    :backward => start - distance
  }
}

// Whether a move adds the points of `route` from `at` onward, given those before.
pub spec fn Move.adds(self, route: [Point], at: Int) -> Bool {
  if at < 0 or at + @point_count() > route.size { return false }
  match self {
    :step(dx, dy) => {
      from = position(route[..at])
      route[at].x == from.x + dx and route[at].y == from.y + dy
    }
    :retrace(retrace) => 1 <= retrace.back <= at
      and repeats(route, at, at - retrace.back, retrace.direction, retrace.count)
  }
}

// Whether `count` points from `at` onward repeat those that lead from `start`.
pub spec fn repeats(route: [Point], at: Int, start: Int, direction: Direction, count: Int) -> Bool {
  every i in at..at + count {
    source = if direction is :forward { start + (i - at) } else { start - (i - at) }
    0 <= source < i < route.size and route[i] == route[source]
  }
}

pub spec fn total_points(moves: [Move]) -> Int { moves.sum(move => move.point_count()) }

// Whether each move adds the next points of `route`.
pub spec fn follow(moves: [Move], route: [Point]) -> Bool {
  every i, move in moves { move.adds(route, total_points(moves[..i])) }
}

// Returns the points that the moves visit.
pub fn unfold(moves: [Move], max_points: Size) -> List<Point> {
  claim never panics
  claim terminates
  claim if succeeds { result.size <= max_points }
  claim every route: List<Point> {
    if follow(moves, route) and total_points(moves) == route.size <= max_points {
      succeeds and result == route
    }
  }

  var points = List<Point>()
  for i, move in moves {
    // With the `prove` below, this bounds the list on the way to a refusal too.
    invariant points.size == total_points(moves[..i]) <= max_points
    invariant every route: List<Point> {
      if follow(moves, route) { points.size <= route.size and points == route[..points.size] }
    }

    // This comes first, since a few characters can ask for more points than memory holds.
    if move.point_count() > max_points - points.size {
      fail DecodeError.too_many_points(max_points)
    }

    // There's room for the move before any of its points is added.
    prove points.size + move.point_count() <= max_points
    match move {
      :step(dx, dy) => add_step(edit points, dx, dy)
      :retrace(retrace) => add_retrace(edit points, retrace)
    }
  }

  points
}

pub fn Move.point_count(self) -> Size {
  match self {
    :step(_, _) => 1
    :retrace(retrace) => retrace.count
  }
}

fn add_step(edit points: List<Point>, dx: Offset, dy: Offset) {
  claim if succeeds { points.size == old points.size + 1 }
  claim every route: List<Point> {
    if Move.step(dx, dy).adds(route, old points.size) and old points == route[..old points.size] {
      succeeds and points == route[..points.size]
    }
  }

  from = position(points)
  x = Coordinate.of(from.x + dx) else fail DecodeError.malformed
  y = Coordinate.of(from.y + dy) else fail DecodeError.malformed
  points.push(Point { x, y })
}

fn add_retrace(edit points: List<Point>, retrace: Retrace) {
  claim if succeeds { points.size == old points.size + retrace.count }
  claim points.size <= old points.size + retrace.count
  claim every route: List<Point> {
    if Move.retrace(retrace).adds(route, old points.size)
        and old points == route[..old points.size] {
      succeeds and points == route[..points.size]
    }
  }

  if not 1 <= retrace.back <= points.size { fail DecodeError.malformed }
  start = points.size - retrace.back
  for distance in 0..retrace.count {
    point = points.get(retrace.direction.advance(start, distance)) else fail DecodeError.malformed
    points.push(point)
  }
}
