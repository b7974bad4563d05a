// Tests of `encode_recorded`, as its callers see it.

import math { pi, tau }
import random
import ../src/helpers {
  StopCount, distance_to_leg, drawn_stops, float_error, is_length, path, recorded_tour,
}
import ../src/route { Point, Route, Stop }
import ../trail { Encoded, decode, encode, encode_recorded }
import ./promises { expect_more_room_is_no_worse }

fn sawtooth_point(x: Int, raised: Int) -> Point {
  Point { x, y: 2 * min(x % 200, 200 - x % 200) + raised }
}

const way_out = List.filled_by(401, i => sawtooth_point(5 * i, 0))

fn way_back(raised: Int) -> List<Point> {
  List.filled_by(500, i => sawtooth_point(1998 - 4 * i, raised))
}

const out_and_back = way_out + way_back(3)

// A point at every 10 along level and upright legs, after the first corner.
fn walk_through(corners: [Point]) -> List<Point> {
  var points = List<Point>()
  for i in 1..corners.size {
    (from, to) = (corners[i - 1], corners[i])
    (dx, dy) = (to.x - from.x, to.y - from.y)
    for gone in 10..=dx.abs() + dy.abs() by 10 {
      points.push(Point { x: from.x + gone * dx.sign(), y: from.y + gone * dy.sign() })
    }
  }

  points
}

// Checks the deviation with and without the tolerance, and returns the route with it.
fn folded(track: [Point], stops: [Stop], limit: Size, tolerance: Size, without: Size) -> Route {
  expect encode(track, stops, limit).deviation == without
  encoded = encode_recorded(track, stops, limit, tolerance)
  expect encoded.code.size <= limit and encoded.deviation <= tolerance

  route = decode(encoded.code, track.size)
  expect route.points.first() == track.first() and route.points.last() == track.last()
  expect is_length(route.length, track)
  route
}

test "a recorded way back folds onto the way out" {
  expect out_and_back.size == 901
  route = folded(out_and_back, [], 120, 10, without: 168)
  expect route.points.any(point => point.x >= 1990)
  expect route.points.last() == Point { x: 2, y: 7 }
  expect encode_recorded(out_and_back, [], 120, 0) == encode(out_and_back, [], 120)
}

test "the length is the same at any limit or tolerance" {
  limit = each(40, 120, 5_000)
  expect decode(encode(out_and_back, [], limit).code, 901).length == 8849
  expect decode(encode_recorded(out_and_back, [], limit, 10).code, 901).length == 8849
}

test "a recorded way back folds, and a stop on it stays where it was" {
  stops = [Stop { at: 400, name: "top" }, Stop { at: 638, name: "spring" }]
  route = folded(out_and_back, stops, 150, 10, without: 159)
  expect route.stops.map(stop => (stop.name, route.points[stop.at]))
    == [("top", Point { x: 2000, y: 0 }), ("spring", Point { x: 1050, y: 103 })]
  expect route.stops[0].at < route.stops[1].at
  expect encode_recorded(out_and_back, stops, 31, each(0, 10, 1 << 56)) fails :too_long(32)
}

test "a recorded way back folds, though a loop comes before it" {
  top = walk_through(path([(2000, 0), (2500, 0), (2500, -400), (2000, -400), (2000, 0)]))
  track = way_out + top + way_back(3)
  expect track.size == 1_081
  _ = folded(track, [], 140, 10, without: 159)
}

test "five laps that drift apart fold, and none is lost" {
  corners = path([(0, 0), (600, 0), (600, 200), (300, 200), (300, 500), (0, 500), (0, 10)])
  lap = [corners[0]] + walk_through(corners)
  expect lap.size == 220
  track = [0, 1, 2, 3, 4].flat_map(n => lap.map(point => Point { x: point.x + n, y: point.y + n }))
  route = folded(track, [], 60, 10, without: 476)
  expect route.points.count(point => point.x > 590 and point.y < 20) == 5
  expect route.points.last() == Point { x: 4, y: 14 }
}

test "a river's two banks are merged only if the tolerance spans them" {
  far_bank = way_back(40)
  track = way_out + far_bank
  points = decode(encode_recorded(track, [], 120, 10).code, track.size).points
  expect points.map(point => far_bank.has(point)).is_sorted()
  _ = folded(track, [], 120, 50, without: 168)
}

fn rounded(x: F64) -> Int { x.round().to_int() else panic("it's on the grid") }

test "a winding trail, with a wandering signal" {
  track = List.filled_by(3_601, index => {
    j = F64(index)
    t = if index <= 2_000 { j } else { 2_000.0 - 1.25 * (j - 2_000.0) }
    Point {
      x: rounded(3.0 * t + 3.0 * (j / 7.0).sin()),
      y: rounded(200.0 * (t / 130.0).sin() + 50.0 * (t / 31.0).sin() + 3.0 * (j / 11.0).cos()),
    }
  })

  expect [track[0], track[3_600]] == path([(0, 3), (-2, 3)])
  _ = folded(track, [], 200, 15, without: 23)
}

test "a track that fits whole has no stand-ins" {
  track = path([(0, 0), (900, 0), (900, 900), (901, 1), (1, 1)])
  expect encode_recorded(track, [], 100, 10)
    == Encoded { code: "cCWdfcaA5eacA5ceAZ4A5daa", deviation: 0 }
}

test "of two equally good folds, the one by pass is chosen" {
  // Merging by leg would give cDH0fcaBBsaBBrgacbBBrAAia, with the same deviation.
  track = path([(0, 0), (1000, 3), (0, 3), (1000, 0), (0, 500)])
  encoded = encode_recorded(track, [], 25, 5)
  expect encoded == Encoded { code: "cDH0ecaBBsaaccBBrAAia", deviation: 3 }

  points = path([(0, 0), (1000, 0), (0, 0), (1000, 0), (0, 500)])
  expect decode(encoded.code, 5) == Route { points, stops: [], length: 4118 }
}

// Records a walk round a loop of about 2,500, from each of these parts of a lap to the next. Each
// stretch has its own spacing, and each point is up to 3 off in each coordinate.
fn recorded_laps(edit rng: random.Rng, turns: [F64]) -> List<Point> {
  var track = List<Point>()
  for i in 1..turns.size {
    laps = turns[i] - turns[i - 1]
    count = rounded(laps.abs() * F64(400 + rng.below(300)))
    for step in 0..count {
      angle = tau * (turns[i - 1] + laps * F64(step) / F64(count))
      radius = 350.0 + 60.0 * (3.0 * angle).sin()
      track.push(Point {
        x: rounded(radius * angle.cos()) + rng.below(7) - 3,
        y: rounded(radius * angle.sin()) + rng.below(7) - 3,
      })
    }
  }

  track
}

test "passes fold in either direction, whole or in part, and on both sides of a stop" (seed: u64) {
  set_time_limit(120s)
  var rng = random.new(seed)
  turns: List<F64> = each([0.0, 1.0, 2.0, 4.4], [0.0, 2.0, 0.0], [0.0, 0.7, 0.2, 1.5, 0.6, 2.0])
  track = recorded_laps(edit rng, turns)
  stops = drawn_stops(edit rng, track, 2)
  expect encode_recorded(track, stops, 200, 15).deviation <= 15
  expect encode(track, stops, 200).deviation > 15
}

test "a hundred laps fold, even with a bad first fix and a stop that's off the path" {
  var rng = random.new(3)
  var track = recorded_laps(edit rng, List.filled_by(101, lap => F64(lap)))
  track[0].x += 14
  track[20_000].y += 14
  expect encode_recorded(track, [Stop { at: 20_000, name: "tap" }], 200, 15).deviation <= 15
}

// Laps of a three-leaf clover, which crosses itself in the middle.
fn clover(size: Size, points_per_lap: F64) -> List<Point> {
  List.filled_by(size, index => {
    j = F64(index)
    angle = pi * j / points_per_lap
    radius = 500.0 * (3.0 * angle).sin()
    Point {
      x: rounded(radius * angle.cos() + 3.0 * (j * j).sin()),
      y: rounded(radius * angle.sin() + 3.0 * (j * j).cos()),
    }
  })
}

test "a hundred laps of a clover fold at every tolerance from 10 to 20" {
  set_time_limit(120s)
  (size, points_per_lap, finish) =
    each((33_131, 331.3, Point { x: 3, y: 2 }), (33_071, 330.7, Point { x: -3, y: 0 }))
  track = clover(size, points_per_lap)
  expect track.first() == Point { x: 0, y: 3 } and track.last() == finish
  expect encode_recorded(track, [], 255, each(10..=20)).deviation <= 30
}

type Shape = rose | tangle | corners

// Draws a loop that's likely to cross itself, or to come near itself.
fn drawn_loop(edit rng: random.Rng, shape: Shape) -> List<Point> {
  match shape {
    // Its three, four or five leaves meet in the middle.
    :rose => {
      (waves, turn) = [(3.0, pi), (2.0, tau), (5.0, pi)][rng.below(3)]
      width = 300.0 + 200.0 * rng.float()
      List.filled_by(200, i => {
        angle = turn * F64(i) / 200.0
        radius = width * (waves * angle).sin()
        Point { x: rounded(radius * angle.cos()), y: rounded(radius * angle.sin()) }
      })
    }
    :tangle => {
      (across, up) = (drawn_wave(edit rng), drawn_wave(edit rng))
      List.filled_by(across.size, i => Point { x: across[i], y: up[i] })
    }
    :corners => List.filled_by(9, _ => Point { x: rng.below(600), y: rng.below(600) })
  }
}

// One period of a sum of four sine waves.
fn drawn_wave(edit rng: random.Rng) -> List<Int> {
  waves = List.filled_by(4, i => (F64(i + 1), 200.0 * rng.float(), tau * rng.float()))
  List.filled_by(200, i => rounded(waves.sum(((cycles, height, shift)) => {
    height * (cycles * tau * F64(i) / 200.0 + shift).sin()
  })))
}

fn distance(a: Point, b: Point) -> F64 { distance_to_leg(a, b, b) }

// Records laps through these corners, as README.md supposes for a tolerance of 15. There's a point
// every 6 to 10, and each is up to 3 off in each coordinate.
fn recorded_loop(edit rng: random.Rng, corners: [Point], laps: Size) -> List<Point> {
  var track = List<Point>(), gone = 0.0
  for leg in 0..laps * corners.size {
    (from, to) = (corners[leg % corners.size], corners[(leg + 1) % corners.size])
    length = distance(from, to)
    while gone < length {
      track.push(Point {
        x: from.x + rounded(F64(to.x - from.x) * gone / length) + rng.below(7) - 3,
        y: from.y + rounded(F64(to.y - from.y) * gone / length) + rng.below(7) - 3,
      })

      gone += 6.0 + 4.0 * rng.float()
    }

    gone -= length
  }

  track
}

// Not every recording folds, so the seeds are fixed. They're just the first 30.
test "a hundred laps of a drawn loop fold, though it crosses itself" {
  set_time_limit(120s)
  var rng = random.new(each(0..30))
  track = recorded_loop(edit rng, drawn_loop(edit rng, each(Shape.all)), 100)
  stops = drawn_stops(edit rng, track, rng.below(2))
  expect encode_recorded(track, stops, 255, 15).deviation <= 30
}

// Merging by leg alone leaves these at over 30.
test "laps that only fold by pass still fold" {
  (seed, shape): (u64, Shape) = each((410, :tangle), (496, :rose), (686, :corners))
  var rng = random.new(seed)
  track = recorded_loop(edit rng, drawn_loop(edit rng, shape), 100)
  expect encode_recorded(track, [], 255, 15).deviation <= 30
}

test "more room never gives a worse route for laps that cross themselves" {
  set_time_limit(120s)
  var rng = random.new(each(0..20))
  track = recorded_loop(edit rng, drawn_loop(edit rng, each(Shape.all)), 6)
  limits = List.filled_by(15, i => 20 + 12 * i)
  expect_more_room_is_no_worse(track, limits.map(limit => encode_recorded(track, [], limit, 15)))
}

// A slow model of stand-ins. Each is one of the track's points, within the tolerance of the one
// that it replaces, and the start, the finish and the stops have none. This tries every way for the
// route's points to stand for the track's, in order, and returns the least deviation of those that
// are allowed, or infinity if none is.
fn least_deviation(route: Route, track: [Point], stops: [Stop], tolerance: Size) -> F64 {
  // For each point of the track, the least deviation so far if the route's latest stands for it.
  var least = List.filled(track.size, F64.infinity())
  if route.points[0] == track[0] { least[0] = 0.0 }
  for i in 1..route.points.size {
    (from, to) = (route.points[i - 1], route.points[i])
    var next = List.filled(track.size, F64.infinity()), before = F64.infinity()
    for at in 1..track.size {
      before = min(least[at - 1], max(before, distance_to_leg(track[at - 1], from, to)))
      is_fixed = at == track.size - 1 or stops.any(stop => stop.at == at)
      moved = distance(track[at], to)
      if track.has(to) and moved <= (if is_fixed { 0.0 } else { F64(tolerance) + float_error }) {
        next[at] = max(before, moved)
      }
    }

    for n, stop in route.stops {
      if stop.at != i { continue }
      for at, edit deviation in next {
        if at != stops[n].at { deviation = F64.infinity() }
      }
    }

    least = next
  }

  least[track.size - 1]
}

test "at every limit, a tolerance keeps the promises and never does harm" (
  seed: u64,
  stop_count: StopCount,
  tolerance: u8,
) {
  set_time_limit(120s)
  var rng = random.new(seed)
  track = recorded_tour(edit rng, 30, each(1, 8, 200))
  stops = drawn_stops(edit rng, track, stop_count)
  var answers = List<Encoded>()
  for limit in 0..130 {
    plain = encode(track, stops, limit) catch :too_long(needed) {
      expect encode_recorded(track, stops, limit, tolerance) fails :too_long(n) and n == needed
      continue
    }

    encoded = encode_recorded(track, stops, limit, tolerance)
    expect encoded.code.size <= limit
    expect encoded == plain or (encoded.deviation < plain.deviation and tolerance > 0)
    answers.push(encoded)

    route = decode(encoded.code, track.size)
    expect route.stops.size == stops.size
    if route.length is none {
      // Only a code with no room for a length has none, and these take four characters at most.
      expect encoded == plain and limit < plain.code.size + 4
    } else {
      expect is_length(route.length, track)
    }

    expect least_deviation(route, track, stops, tolerance) <= F64(encoded.deviation) + float_error
  }

  expect_more_room_is_no_worse(track, answers)
}

test "an empty track or a misplaced stop is refused, as without a tolerance" {
  expect encode_recorded([], [], 99, 10) fails :empty_track
  expect encode_recorded(way_out, [Stop { at: 401, name: "" }], 99, 10) fails :misplaced_stop(0)
}
