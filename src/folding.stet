// Chooses the moves for a list of points, referring back to a stretch wherever that's shorter.

import ./digits
import ./layout
import ./moves { Direction, Move, Retrace, follow, position, repeats, total_points }
import ./route { Point }
import ./visits { previous_visits }

// How many of the latest visits to a place are tried as the start of a retrace. Trying them all
// would take quadratic time on a track that keeps crossing itself.
const visits_tried = 32

pub fn fold(points: [Point]) -> List<Move> {
  claim follow(result, points) and total_points(result) == points.size

  previous = previous_visits(points)
  var moves = List<Move>(), at = 0
  while at < points.size {
    invariant follow(moves, points) and total_points(moves) == at <= points.size

    move = best_move(points, previous, at)
    moves.push(move)
    at += move.point_count()
  }

  moves
}

fn best_move(points: [Point], previous: [Size], at: Size) -> Move {
  require at < points.size
  claim result.adds(points, at) and result.point_count() > 0

  if longest_retrace(points, previous, at) is some(retrace) {
    var steps_size = 0
    for i in at..at + retrace.count {
      steps_size += code_size(step_to(points, i))
      if steps_size > code_size(:retrace(retrace)) { return :retrace(retrace) }
    }
  }

  step_to(points, at)
}

fn step_to(points: [Point], at: Size) -> Move {
  from = position(points[..at])
  :step(points[at].x - from.x, points[at].y - from.y)
}

fn code_size(move: Move) -> Size { digits.write(layout.move_numbers(move)).size }

fn longest_retrace(points: [Point], previous: [Size], at: Size) -> Retrace? {
  claim if result is some(retrace) { Move.retrace(retrace).adds(points, at) and retrace.count > 0 }

  var longest: Retrace? = none, start = at
  for _ in 0..visits_tried {
    if previous[start] >= start { break }
    start = previous[start]
    for direction in Direction.all {
      count = retraced_count(points, at, start, direction)
      if count > (longest?.count else 0) {
        longest = Retrace { direction, back: at - start, count }
      }
    }
  }

  longest
}

// How many points from `at` onward repeat those that lead from `start`.
fn retraced_count(points: [Point], at: Size, start: Size, direction: Direction) -> Size {
  require start < at <= points.size
  claim at + result <= points.size and repeats(points, at, start, direction, result)

  for count in 0..points.size - at {
    source = direction.advance(start, count)
    if source < 0 or points[source] != points[at + count] { return count }
  }

  points.size - at
}
