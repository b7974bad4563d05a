fn path(pairs: [(Coordinate, Coordinate)]) -> List<Point> { pairs.map(((x, y)) => Point { x, y }) }

test "each step is the difference from the point before" {
  expect fold(path([(100, 200), (103, 196)])) == [:step(100, 200), :step(3, -4)]
}

test "unfolding undoes folding" (points: List<Point>) {
  expect unfold(fold(points), points.size) == points
}

test "a step off the grid is refused" {
  (dx, dy) = each((1, 0), (0, -1))
  expect unfold([:step(max_coordinate, -max_coordinate), :step(dx, dy)], 9) fails :malformed
}

test "one point too many is refused" {
  expect unfold([:step(1, 1), :step(1, 1)], 1) fails :too_many_points(1)
}
