// Describes a list of points by the moves that lead from each to the next.

import ./errors { DecodeError }
import ./route { Coordinate, Point, max_coordinate }

pub type Offset = Int where -2 * max_coordinate <= it <= 2 * max_coordinate

pub type Move =
  // Adds one point, at this offset from the last one. The first step is from (0, 0).
  | step(dx: Offset, dy: Offset)

// The point that the next step starts from.
fn position(points: [Point]) -> Point { points.last() else Point { x: 0, y: 0 } }

pub fn fold(points: [Point]) -> List<Move> {
  var moves = List<Move>()
  for at, point in points {
    from = position(points[..at])
    moves.push(:step(point.x - from.x, point.y - from.y))
  }

  moves
}

// Returns the points that the moves visit.
pub fn unfold(moves: [Move], max_points: Size) -> List<Point> {
  var points = List<Point>()
  for move in moves {
    if points.size == max_points { fail DecodeError.too_many_points(max_points) }
    :step(dx, dy) = move
    from = position(points)
    x = Coordinate.of(from.x + dx) else fail DecodeError.malformed
    y = Coordinate.of(from.y + dy) else fail DecodeError.malformed
    points.push(Point { x, y })
  }

  points
}
