// Describes a list of points by the moves that add them, and follows those moves.

import ./errors { DecodeError }
import ./route { Coordinate, Point, max_coordinate }

pub type Offset = Int where -2 * max_coordinate <= it <= 2 * max_coordinate
pub type Direction = forward | backward

// Adds `count` points that were visited before, starting with the one that's `back` from the end.
// Going forward, it may run on into the points that it has added, so one retrace holds many laps.
pub data Retrace { direction: Direction, back: Size, count: Size }

pub type Move =
  // Adds one point, at this offset from the last one. The first step is from (0, 0).
  | step(dx: Offset, dy: Offset)
  | retrace(Retrace)

// The point that the next step starts from.
pub fn position(points: [Point]) -> Point { points.last() else Point { x: 0, y: 0 } }

// The index that's `distance` points on from `start`.
pub fn Direction.advance(self, start: Size, distance: Size) -> Int {
  match self {
    :forward => start + distance
    :backward => start - distance
  }
}

// Returns the points that the moves visit.
pub fn unfold(moves: [Move], max_points: Size) -> List<Point> {
  var points = List<Point>()
  for move in moves {
    // This comes first, since a few characters can ask for more points than memory holds.
    if move.point_count() > max_points - points.size {
      fail DecodeError.too_many_points(max_points)
    }

    match move {
      :step(dx, dy) => add_step(edit points, dx, dy)
      :retrace(retrace) => add_retrace(edit points, retrace)
    }
  }

  points
}

pub fn Move.point_count(self) -> Size {
  match self {
    :step(_, _) => 1
    :retrace(retrace) => retrace.count
  }
}

fn add_step(edit points: List<Point>, dx: Offset, dy: Offset) {
  from = position(points)
  x = Coordinate.of(from.x + dx) else fail DecodeError.malformed
  y = Coordinate.of(from.y + dy) else fail DecodeError.malformed
  points.push(Point { x, y })
}

fn add_retrace(edit points: List<Point>, retrace: Retrace) {
  if not 1 <= retrace.back <= points.size { fail DecodeError.malformed }
  start = points.size - retrace.back
  for distance in 0..retrace.count {
    point = points.get(retrace.direction.advance(start, distance)) else fail DecodeError.malformed
    points.push(point)
  }
}
