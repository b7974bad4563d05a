// The hike's length, as a link gives it.

import ../src/codec
import ../src/helpers { path }
import ../src/route { Point, Route, Stop }
import ../trail { decode, encode }
import ./tracks { lake, peak, walk }

test "a small hike comes back with its length" {
  stops = [Stop { at: 2, name: "summit" }]
  encoded = encode(peak, stops, 100)
  expect encoded.deviation == 0
  expect decode(encoded.code, 5) == Route { points: peak, stops, length: 904 }
}

test "a length is rounded once" {
  diagonal = List.filled_by(1_001, i => Point { x: i, y: i })
  expect decode(encode(diagonal, [], 40).code, 1_001).length == 1414
  expect decode(encode(path([(0, 0), (2, 2)]), [], 40).code, 2).length == 3
}

test "doubling back counts toward the length, though the route loses it" {
  xs = List.filled_by(100, i => 10 * i)
    + List.filled_by(80, i => 1_000 - 10 * i)
    + List.filled_by(101, i => 200 + 10 * i)
  route = decode(encode(xs.map(x => Point { x, y: 0 }), [], 40).code, 281)
  expect route == Route { points: path([(0, 0), (1_200, 0)]), stops: [], length: 2_800 }
}

test "a hike that goes nowhere has a length of 0" {
  track = List.filled(each(1, 3), Point { x: 5, y: 5 })
  expect decode(encode(track, [], 40).code, 3).length == 0
}

test "a hike from corner to corner comes back with its length" {
  corners = path([(-1_000_000_000, -1_000_000_000), (1_000_000_000, 1_000_000_000)])
  track = List.filled_by(1_000, i => corners[i % 2])
  route = decode(encode(track, [], 200).code, 1_000)
  expect route == Route { points: track, stops: [], length: 2_825_598_697_621 }
}

test "a code's length is given back as it is, whatever its route measures" {
  (head, length) = each(("ca", 0), ("cp", 15), ("c999a", 954_273))
  expect decode("{head}dcawackbbelake", 99) == Route { points: walk, stops: lake, length }
}

test "a length under 900,000 adds four characters at most" {
  route = Route { points: walk, stops: lake }
  (length, added) = each((0, 1), (30, 1), (31, 2), (899_999, 4))
  expect codec.write(Route { ..route, length }).size == codec.write(route).size + added
}
