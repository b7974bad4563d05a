import ./helpers { distance_to_leg, float_error, path }
import ./route { Coordinate, max_coordinate }

fn middle_deviation(pairs: [(Coordinate, Coordinate)]) -> Size { deviation(path(pairs), [0, 2]) }

test "a point beside the leg is measured at a right angle" {
  expect middle_deviation([(0, 0), (5, 3), (10, 0)]) == 3
  expect middle_deviation([(0, 0), (5, 5), (10, 10)]) == 0
}

test "a point past an end is measured to that end, even if it's in line" {
  expect middle_deviation([(0, 0), (-3, 4), (10, 0)]) == 5
  expect middle_deviation([(0, 0), (17, 0), (10, 0)]) == 7
}

test "a loop's leg is a single place" { expect middle_deviation([(1, 1), (4, 5), (1, 1)]) == 5 }

test "the least miss is rounded up, even across the whole grid" {
  far = max_coordinate
  expect middle_deviation([(-far, -far), (far - 1, far - 2), (far, far - 1)]) == 1
  expect middle_deviation([(-far, far), (far, far), (far, -far)]) == 1_414_213_563
  expect middle_deviation([(-far, -far), (far, far), (-far, -far)]) == 2_828_427_125
}

test "the worst leg and its worst point count" {
  track = path([(0, 0), (1, 2), (2, 0), (3, 1), (4, -6), (5, 3), (6, 0)])
  expect farthest(track, 2, 6) == Farthest { at: 4, square: 36 }
  expect deviation(track, [0, 2, 6]) == 6
  expect deviation(track, [0, 1, 2, 3, 4, 5, 6]) == 0
}

test "a deviation is the model's distance, rounded up" (a: Point, p: Point, b: Point) {
  distance = distance_to_leg(p, a, b)
  expect distance - float_error <= F64(deviation([a, p, b], [0, 2])) < distance + 1.0 + float_error
}

test "a point with a stand-in is measured to it, even if it's on one of the route's legs" {
  track = path([(0, 0), (50, 0), (53, 0), (100, 0)])
  expect deviation_from(path([(0, 0), (53, 0), (100, 0)]), track, [0, 1, 3]) == 3
}

test "a dropped point is measured to the leg between the stand-ins" {
  track = path([(0, 0), (50, -4), (100, 0)])
  expect deviation_from(path([(0, 3), (100, 3)]), track, [0, 2]) == 7
}

test "with stand-ins, a deviation is the model's worst distance, rounded up" (
  track: [Point; 3],
  a: Point,
  b: Point,
) {
  moves = max(distance_to_leg(track[0], a, a), distance_to_leg(track[2], b, b))
  distance = max(moves, distance_to_leg(track[1], a, b))
  measured = F64(deviation_from([a, b], track, [0, 2]))
  expect distance - float_error <= measured < distance + 1.0 + float_error
}
