import ./helpers { path }

const three_steps: List<Move> = [:step(1, 0), :step(1, 0), :step(1, 0)]

fn after_retrace(direction: Direction, back: Size, count: Size) -> List<Int> {
  points = unfold(three_steps + [:retrace(Retrace { direction, back, count })], 9)
  points.map(point => point.x)
}

test "each step starts from the point before" {
  expect unfold([:step(100, 200), :step(3, -4)], 2) == path([(100, 200), (103, 196)])
}

test "a step off the grid is refused" {
  (dx, dy) = each((1, 0), (0, -1))
  expect unfold([:step(max_coordinate, -max_coordinate), :step(dx, dy)], 9) fails :malformed
}

test "a retrace walks back, or goes around again" {
  expect after_retrace(:backward, 2, 2) == [1, 2, 3, 2, 1]
  expect after_retrace(:forward, 2, 5) == [1, 2, 3, 2, 3, 2, 3, 2]
}

test "a retrace of points that don't exist is refused" {
  expect after_retrace(each(Direction.all), each(0, 4), 1) fails :malformed
  expect after_retrace(:backward, 2, 3) fails :malformed
}

test "one point too many is refused" {
  expect unfold(three_steps, 2) fails :too_many_points(2)
  expect after_retrace(:forward, 1, 6).size == 9
  expect after_retrace(:forward, 1, each(7, 1 << 56)) fails :too_many_points(9)
}
