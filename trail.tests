import ./src/digits
import ./src/helpers { path }

const walk = path([(0, 0), (10, 0), (10, 5)])
const lake = [Stop { at: 1, name: "lake" }]

// Links that were already sent have to keep their meaning.
test "a code, worked by hand" {
  expect encode(walk, lake, 99).code == "bdcawackbbelake"
  expect decode("bdcawackbbelake", 99) == Route { points: walk, stops: lake }
}

test "a track that fits comes back whole" (first: Point, others: List<Point>, name: Text) {
  track = [first] + others
  stops = [Stop { at: 0, name }, Stop { at: 0, name: "湖 🥾" }, Stop { at: others.size, name: "" }]
  code = encode(track, stops, 1_000_000).code
  expect decode(code, track.size) == Route { points: track, stops }
}

test "a code with the way back folded, worked by hand" {
  there_and_back = path([(0, 0), (10, 0), (10, 5), (10, 0), (0, 0)])
  expect encode(there_and_back, [], 99).code == "becawackbcca"
  expect decode("becawackbcca", 99).points == there_and_back
}

test "a short code can't ask for more points than the caller allows" {
  bomb = digits.write([1, 2, 2, 0, 0, 1, 1 << 40, 0])
  expect decode(bomb, 1_000_000) fails :too_many_points(1_000_000)
}

test "the limit is exact" {
  expect encode(walk, lake, 15).code.size == 15
  expect encode(walk, lake, each(0, 14)) fails :too_long(15)
}

test "an empty track is refused" { expect encode([], [], 99) fails :empty_track }

test "a stop that's off the track or out of order is refused" {
  expect encode(walk, [lake[0], Stop { at: each(0, 3), name: "hut" }], 99) fails :misplaced_stop(1)
}

test "a code with no points, or with a stop that's off the route or out of order, is refused" {
  expect decode(digits.write([1, 0, 0]), 99) fails :malformed
  expect decode(digits.write([1, 1, 2, 0, 1, 1, 0]), 99) fails :malformed
  expect decode(digits.write([1, 2, 2, 0, 4, 0, 2, 1, 0, 0, 0]), 99) fails :malformed
}

test "a code that was cut anywhere is refused" {
  code = encode(path([(52_000, -9_000), (52_400, -9_100)]), [Stop { at: 1, name: "Höhe" }], 99).code
  for size in 0..code.size { expect decode(code[..size], 99) fails :cut_short }
}
