import ./helpers { is_length, path }
import ./route { max_coordinate }

test "a length is the sum of its legs, on every pass" {
  expect length_of(path([(0, 0), (3, 4), (3, -6)])) == 15
  expect length_of(path([(0, 0), (3, 4), (0, 0), (3, 4)])) == 15
}

test "a track that goes nowhere has a length of 0" {
  expect length_of(List.filled(each(1, 3), Point { x: 5, y: 5 })) == 0
}

test "the sum is rounded once, to the nearest whole number" {
  expect length_of(List.filled_by(1_001, i => Point { x: i, y: i })) == 1414
  expect length_of(path([(0, 0), (1, 1)])) == 1
  expect length_of(path([(0, 0), (2, 2)])) == 3
}

test "a million legs lose nothing, whether they're short or cross the grid" {
  // The sums are 1414213.562… and 2828427124746190.097…
  (low, high, length) =
    each((0, 1, 1_414_214), (-max_coordinate, max_coordinate, 2_828_427_124_746_190))
  ends = path([(low, low), (high, high)])
  expect length_of(List.filled_by(1_000_001, i => ends[i % 2])) == length
}

test "a length is the model's, rounded" (track: List<Point>) {
  expect is_length(length_of(track), track)
}
