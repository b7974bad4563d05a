import random
import ./helpers { Place, path, tour }
import ./moves { unfold }

fn retrace(direction: Direction, back: Size, count: Size) -> Move {
  :retrace(Retrace { direction, back, count })
}

test "each step is the difference from the point before" {
  expect fold(path([(100, 200), (103, 196)])) == [:step(100, 200), :step(3, -4)]
}

test "the way back is one move" {
  expect fold(tour([0, 1, 4, 5, 4, 1, 0]))[4..] == [retrace(:backward, 2, 3)]
}

test "all further laps are one move" {
  expect fold(tour([0, 1, 4, 0, 1, 4, 0, 1, 4, 0]))[3..] == [retrace(:forward, 3, 7)]
}

test "the longest retrace is chosen over the latest" {
  expect fold(tour([0, 1, 2, 3, 0, 4, 5, 0, 1, 2, 3])).last() == retrace(:forward, 7, 4)
}

test "a step is kept if it's shorter than a retrace" {
  expect fold(path([(0, 0), (1, 0), (0, 0)])).last() == :step(-1, 0)
}

test "a retrace has to be shorter than its steps, and not just as short" {
  expect fold(path([(0, 0), (16, 0), (0, 0)])).last() == :step(-16, 0)
  expect fold(path([(0, 0), (16, 16), (0, 0)])).last() == retrace(:forward, 2, 1)
}

test "only the latest 32 visits to a place are searched" {
  // The last stretch repeats the first, which leaves from the same hut as all the outings between.
  (outings, folded): (Size, Size) = each((31, 4), (32, 3))
  stretch = tour([0, 1, 4, 5])
  between = List.filled_by(2 * outings, i => Point { x: 0, y: i % 2 * i * -100 })
  expect fold(stretch + between + stretch).last()
    == retrace(:forward, stretch.size + between.size, folded)
}

test "unfolding undoes folding" (points: List<Point>) {
  expect unfold(fold(points), points.size) == points
}

test "a winding tour unfolds exactly, and is never longer than its steps" (places: List<Place>) {
  points = tour(places)
  moves = fold(points)
  expect unfold(moves, points.size) == points
  steps = List.filled_by(points.size, at => step_to(points, at))
  expect moves.sum(code_size) <= steps.sum(code_size)
}

// A slow model of folding, from the rule in NOTES.md. On a tie, the later visit wins, and then
// going forward.
fn plain_fold(points: [Point]) -> List<Move> {
  var moves = List<Move>(), at = 0
  while at < points.size {
    var best = plain_step(points, at), longest = 0
    visits = List.filled_by(at, i => i).filter(i => points[i] == points[at])
    for visit in reverse visits.last_items(32) {
      for (direction, stride) in [(Direction.forward, 1), (:backward, -1)] {
        var count = 0
        while at + count < points.size
            and points.get(visit + stride * count) == points[at + count] {
          count += 1
        }

        if count > longest {
          (best, longest) = (retrace(direction, at - visit, count), count)
        }
      }
    }

    steps = List.filled_by(longest, i => plain_step(points, at + i))
    if characters([best]) >= characters(steps) { (best, longest) = (plain_step(points, at), 1) }
    moves.push(best)
    at += longest
  }

  moves
}

fn plain_step(points: [Point], at: Size) -> Move {
  from = if at == 0 { Point { x: 0, y: 0 } } else { points[at - 1] }
  :step(points[at].x - from.x, points[at].y - from.y)
}

fn characters(moves: [Move]) -> Size { digits.write(moves.flat_map(layout.move_numbers)).size }

// Each place is visited far more than 32 times, and a small spacing makes steps as cheap as
// retraces.
test "a long tour folds as the model does" (seed: u64, spacing: u8) {
  var rng = random.new(seed)
  points = List.filled_by(400, _ => Point { x: rng.below(3) * spacing, y: rng.below(2) * spacing })
  expect fold(points) == plain_fold(points)
}
