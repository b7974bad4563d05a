// The hikes that can't be encoded, and the codes that can't be decoded.

import ../src/digits
import ../src/helpers { path }
import ../src/route { Stop }
import ../trail { decode, encode }
import ./tracks { lake, walk }

test "an empty track is refused" { expect encode([], [], 99) fails :empty_track }

test "a stop that's off the track or out of order is refused" {
  expect encode(walk, [lake[0], Stop { at: each(0, 3), name: "hut" }], 99) fails :misplaced_stop(1)
  stops = [1, 1, 2, 0, 3].map(at => Stop { at, name: "hut" })
  expect encode(walk, stops, 99) fails :misplaced_stop(3)
}

test "a hike is accepted at the limit that it needs, and refused below that" {
  expect encode(walk, lake, 15).code.size == 15
  expect encode(walk, lake, each(0, 14)) fails :too_long(15)
}

test "a code with no points, or with a stop that's off the route or out of order, is refused" {
  expect decode(digits.write([1, 0, 0]), 99) fails :malformed
  expect decode(digits.write([1, 1, 2, 0, 1, 1, 0]), 99) fails :malformed
  expect decode(digits.write([1, 2, 2, 0, 4, 0, 2, 1, 0, 0, 0]), 99) fails :malformed
}

test "a code that was cut anywhere is refused" {
  code = encode(path([(52_000, -9_000), (52_400, -9_100)]), [Stop { at: 1, name: "Höhe" }], 99).code
  for size in 0..code.size { expect decode(code[..size], 99) fails :cut_short }
}

test "a short code can't ask for more points than the caller allows" {
  bomb = digits.write([1, 2, 2, 0, 0, 1, 1 << 40, 0])
  expect decode(bomb, 1_000_000) fails :too_many_points(1_000_000)
}
