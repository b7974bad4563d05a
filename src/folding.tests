import ./helpers { Place, path, tour }
import ./moves { unfold }

fn retrace(direction: Direction, back: Size, count: Size) -> Move {
  :retrace(Retrace { direction, back, count })
}

test "each step is the difference from the point before" {
  expect fold(path([(100, 200), (103, 196)])) == [:step(100, 200), :step(3, -4)]
}

test "the way back is one move" {
  expect fold(tour([0, 1, 4, 5, 4, 1, 0]))[4..] == [retrace(:backward, 2, 3)]
}

test "all further laps are one move" {
  expect fold(tour([0, 1, 4, 0, 1, 4, 0, 1, 4, 0]))[3..] == [retrace(:forward, 3, 7)]
}

test "the longest retrace is chosen over the latest" {
  expect fold(tour([0, 1, 2, 3, 0, 4, 5, 0, 1, 2, 3])).last() == retrace(:forward, 7, 4)
}

test "a step is kept if it's shorter than a retrace" {
  expect fold(path([(0, 0), (1, 0), (0, 0)])).last() == :step(-1, 0)
}

test "unfolding undoes folding" (points: List<Point>) {
  expect unfold(fold(points), points.size) == points
}

test "a winding tour unfolds exactly, and is never longer than its steps" (places: List<Place>) {
  points = tour(places)
  moves = fold(points)
  expect unfold(moves, points.size) == points
  steps = List.filled_by(points.size, at => step_to(points, at))
  expect moves.sum(code_size) <= steps.sum(code_size)
}
