// Tests of `encode_recorded`, as its callers see it.

import ../src/helpers { path }
import ../src/route { Point, Route, Stop }
import ../trail { Encoded, decode, encode, encode_recorded }

fn ridge(x: Int, raised: Int) -> Point { Point { x, y: 2 * min(x % 200, 200 - x % 200) + raised } }

const way_out = List.filled_by(401, i => ridge(5 * i, 0))

fn way_back(raised: Int) -> List<Point> { List.filled_by(500, i => ridge(1998 - 4 * i, raised)) }

const out_and_back = way_out + way_back(3)

// A point at every 10 along level and upright legs, after the first corner.
fn walk_through(corners: [Point]) -> List<Point> {
  var points = List<Point>()
  for i in 1..corners.size {
    (from, to) = (corners[i - 1], corners[i])
    (dx, dy) = (to.x - from.x, to.y - from.y)
    for gone in 10..=dx.abs() + dy.abs() by 10 {
      points.push(Point { x: from.x + gone * dx.sign(), y: from.y + gone * dy.sign() })
    }
  }

  points
}

// Checks the deviation with and without the tolerance, and returns the route with it.
fn folded(track: [Point], stops: [Stop], limit: Size, tolerance: Size, without: Size) -> Route {
  expect encode(track, stops, limit).deviation == without
  encoded = encode_recorded(track, stops, limit, tolerance)
  expect encoded.code.size <= limit and encoded.deviation <= tolerance

  route = decode(encoded.code, track.size)
  expect route.points.first() == track.first() and route.points.last() == track.last()
  route
}

test "out and back" {
  expect out_and_back.size == 901
  route = folded(out_and_back, [], 120, 10, without: 165)
  expect route.points.any(point => point.x >= 1990)
  expect route.points.last() == Point { x: 2, y: 7 }
  expect encode_recorded(out_and_back, [], 120, 0) == encode(out_and_back, [], 120)
}

test "a stop on the way back" {
  stops = [Stop { at: 400, name: "top" }, Stop { at: 638, name: "spring" }]
  route = folded(out_and_back, stops, 150, 10, without: 159)
  expect route.stops.map(stop => (stop.name, route.points[stop.at]))
    == [("top", Point { x: 2000, y: 0 }), ("spring", Point { x: 1050, y: 103 })]
  expect route.stops[0].at < route.stops[1].at
  expect encode_recorded(out_and_back, stops, 31, each(0, 10, 1 << 56)) fails :too_long(32)
}

test "a lollipop" {
  top = walk_through(path([(2000, 0), (2500, 0), (2500, -400), (2000, -400), (2000, 0)]))
  track = way_out + top + way_back(3)
  expect track.size == 1_081
  _ = folded(track, [], 140, 10, without: 159)
}

test "five laps" {
  corners = path([(0, 0), (600, 0), (600, 200), (300, 200), (300, 500), (0, 500), (0, 10)])
  lap = [corners[0]] + walk_through(corners)
  expect lap.size == 220
  track = [0, 1, 2, 3, 4].flat_map(n => lap.map(point => Point { x: point.x + n, y: point.y + n }))
  route = folded(track, [], 60, 10, without: 476)
  expect route.points.count(point => point.x > 590 and point.y < 20) == 5
  expect route.points.last() == Point { x: 4, y: 14 }
}

test "the far bank" {
  far_bank = way_back(40)
  track = way_out + far_bank
  points = decode(encode_recorded(track, [], 120, 10).code, track.size).points
  expect points.map(point => far_bank.has(point)).is_sorted()
  _ = folded(track, [], 120, 50, without: 165)
}

fn rounded(x: F64) -> Int { x.round().to_int() else panic("it's on the grid") }

test "a winding trail, with a wandering signal" {
  track = List.filled_by(3_601, index => {
    j = F64(index)
    t = if index <= 2_000 { j } else { 2_000.0 - 1.25 * (j - 2_000.0) }
    Point {
      x: rounded(3.0 * t + 3.0 * (j / 7.0).sin()),
      y: rounded(200.0 * (t / 130.0).sin() + 50.0 * (t / 31.0).sin() + 3.0 * (j / 11.0).cos()),
    }
  })

  expect [track[0], track[3_600]] == path([(0, 3), (-2, 3)])
  _ = folded(track, [], 200, 15, without: 23)
}

test "a track that fits whole has no stand-ins" {
  track = path([(0, 0), (900, 0), (900, 900), (901, 1), (1, 1)])
  expect encode_recorded(track, [], 100, 10)
    == Encoded { code: "bfcaA5eacA5ceAZ4A5daa", deviation: 0 }
}
