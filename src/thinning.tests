import ./helpers { stops_at, tour }

test "the start, the finish and the stops are kept once each, with any extras" {
  track = tour([0, 1, 2, 3, 4, 5])
  expect kept_indexes(track, stops_at([0, 3, 3]), []) == [0, 3, 5]
  expect kept_indexes(track, stops_at([3]), [4, 1]) == [0, 1, 3, 4, 5]
  expect kept_indexes(tour([0]), [], []) == [0]
}

test "a pause keeps one point, unless more are required" {
  track = tour([0, 1, 1, 1, 2])
  expect kept_indexes(track, [], [1, 2, 3]) == [0, 1, 4]
  expect kept_indexes(track, stops_at([2]), [1, 3]) == [0, 2, 4]
  expect kept_indexes(track, stops_at([1, 3]), [2]) == [0, 1, 3, 4]
}

test "a stop on the way back stays on the way back" {
  route = route_through(tour([0, 1, 2, 3, 2, 1, 0]), stops_at([4]), [0, 2, 3, 4, 6])
  expect route == Route { points: tour([0, 2, 3, 2, 0]), stops: [Stop { at: 3, name: "stop 4" }] }
}
