import random
import ./src/digits
import ./src/geometry { farthest }
import ./src/helpers {
  Place, StopCount, distance_to_leg, drawn_stops, float_error, is_length, path, recorded_tour, tour,
}

const walk = path([(0, 0), (10, 0), (10, 5)])
const lake = [Stop { at: 1, name: "lake" }]

// Links that were already sent have to keep their meaning.
test "a code, worked by hand" {
  expect encode(walk, lake, 99).code == "cpdcawackbbelake"
  expect decode("cpdcawackbbelake", 99) == Route { points: walk, stops: lake, length: 15 }
  expect decode("bdcawackbbelake", 99) == Route { points: walk, stops: lake }
}

test "a link that was already sent has no length" {
  route = decode("becaL4YzFqGcFqRvbbgsummit", 99)
  expect route.points == path([(0, 0), (200, 400), (300, 290), (400, 0)])
  expect route.stops == [Stop { at: 1, name: "summit" }]
  expect route.length is none
}

test "a code's length is given back as it is, whatever its route measures" {
  (head, length) = each(("ca", 0), ("cp", 15), ("c999a", 954_273))
  expect decode("{head}dcawackbbelake", 99) == Route { points: walk, stops: lake, length }
}

test "a length under 900,000 adds four characters at most" {
  route = Route { points: walk, stops: lake }
  (length, added) = each((0, 1), (30, 1), (31, 2), (899_999, 4))
  expect codec.write(Route { ..route, length }).size == codec.write(route).size + added
}

test "a track that fits comes back whole" (first: Point, others: List<Point>, name: Text) {
  track = [first] + others
  stops = [Stop { at: 0, name }, Stop { at: 0, name: "湖 🥾" }, Stop { at: others.size, name: "" }]
  code = encode(track, stops, 1_000_000).code
  route = decode(code, track.size)
  expect route.points == track and route.stops == stops and is_length(route.length, track)
}

test "a track that only just fits keeps a point that's in line" {
  line = path([(0, 0), (5, 0), (10, 0)])
  expect decode(encode(line, [], 10).code, 3).points == line
  expect decode(encode(line, [], 9).code, 3).points == [line[0], line[2]]
}

const shuttle = path([(0, 0), (900, 0), (0, 0), (900, 0), (0, 0), (900, 0)])
const huts = [Stop { at: 2, name: "hut" }, Stop { at: 3, name: "hut" }]

test "a track that folds shorter than its required points is still refused if those won't fit" {
  expect codec.write(Route { points: shuttle, stops: huts }).size == 22
  expect encode(shuttle, huts, 22) fails :too_long(23)

  // With the length, the required points would take 26, but the whole track takes one less.
  code = encode(shuttle, huts, 25).code
  expect code.size == 25
  expect decode(code, 6) == Route { points: shuttle, stops: huts, length: 4_500 }
}

test "a track that folds shorter than its required points is kept whole, even without its length" {
  (limit, length): (Size, Size?) = each((23, none), (24, none), (25, 4_500))
  encoded = encode(shuttle, huts, limit)
  expect decode(encoded.code, 6) == Route { points: shuttle, stops: huts, length }
  expect encoded.deviation == 0
  expect encode_recorded(shuttle, huts, limit, 15) == encoded
}

test "a code with the way back folded, worked by hand" {
  there_and_back = path([(0, 0), (10, 0), (10, 5), (10, 0), (0, 0)])
  expect encode(there_and_back, [], 99).code == "c4ecawackbcca"
  expect decode(each("c4ecawackbcca", "becawackbcca"), 99).points == there_and_back
}

test "a code with laps and a name in any script, worked by hand" {
  laps = path([(-16, 500), (0, 0), (-16, 500), (0, 0), (-16, 500)])
  stops = [Stop { at: 4, name: "Hö 湖" }]
  expect decode("bdAcAAiAdAAhacdbeeBkG307Lf", 99) == Route { points: laps, stops }
}

test "a Cyrillic or Chinese name takes about three characters a letter" {
  spot = path([(0, 0)])
  cyrillic = [Stop { at: 0, name: "Вершина" }]
  expect encode(spot, [Stop { at: 0, name: "summit hut" }], 16) fails :too_long(17)
  expect encode(spot, cyrillic, 27) fails :too_long(28)
  expect encode(spot, cyrillic, 99).code == "cabcabahABtACxADdADlAC0ADaACs"
  expect encode(spot, [Stop { at: 0, name: "山顶" }], 99).code == "cabcabacXSmAISb"
}

test "a short code can't ask for more points than the caller allows" {
  bomb = digits.write([1, 2, 2, 0, 0, 1, 1 << 40, 0])
  expect decode(bomb, 1_000_000) fails :too_many_points(1_000_000)
}

test "a hike is accepted at the limit that it needs, and refused below that" {
  expect encode(walk, lake, 15).code.size == 15
  expect encode(walk, lake, each(0, 14)) fails :too_long(15)
}

test "an empty track is refused" { expect encode([], [], 99) fails :empty_track }

test "a stop that's off the track or out of order is refused" {
  expect encode(walk, [lake[0], Stop { at: each(0, 3), name: "hut" }], 99) fails :misplaced_stop(1)
  stops = [1, 1, 2, 0, 3].map(at => Stop { at, name: "hut" })
  expect encode(walk, stops, 99) fails :misplaced_stop(3)
}

test "a code with no points, or with a stop that's off the route or out of order, is refused" {
  expect decode(digits.write([1, 0, 0]), 99) fails :malformed
  expect decode(digits.write([1, 1, 2, 0, 1, 1, 0]), 99) fails :malformed
  expect decode(digits.write([1, 2, 2, 0, 4, 0, 2, 1, 0, 0, 0]), 99) fails :malformed
}

test "a code that was cut anywhere is refused" {
  code = encode(path([(52_000, -9_000), (52_400, -9_100)]), [Stop { at: 1, name: "Höhe" }], 99).code
  for size in 0..code.size { expect decode(code[..size], 99) fails :cut_short }
}

const peak = path([(0, 0), (100, 240), (200, 400), (300, 290), (400, 0)])

test "points go in order of importance as the limit shrinks" {
  (limit, kept, worst): (Size, List<Size>, Size) =
    each((23, [0, 1, 2, 3, 4], 0), (22, [0, 2, 3, 4], 18), (18, [0, 2, 4], 41), (14, [0, 4], 400))
  encoded = encode(peak, [], limit)
  expect decode(encoded.code, 9).points == kept.map(at => peak[at])
  expect encoded.deviation == worst
  expect decode(encoded.code, 9).length == 904
}

test "a small hike comes back with its length" {
  stops = [Stop { at: 2, name: "summit" }]
  encoded = encode(peak, stops, 100)
  expect encoded.deviation == 0
  expect decode(encoded.code, 5) == Route { points: peak, stops, length: 904 }
}

test "a length is rounded once" {
  diagonal = List.filled_by(1_001, i => Point { x: i, y: i })
  expect decode(encode(diagonal, [], 40).code, 1_001).length == 1414
  expect decode(encode(path([(0, 0), (2, 2)]), [], 40).code, 2).length == 3
}

test "doubling back counts toward the length, though the route loses it" {
  xs = List.filled_by(100, i => 10 * i)
    + List.filled_by(80, i => 1_000 - 10 * i)
    + List.filled_by(101, i => 200 + 10 * i)
  route = decode(encode(xs.map(x => Point { x, y: 0 }), [], 40).code, 281)
  expect route == Route { points: path([(0, 0), (1_200, 0)]), stops: [], length: 2_800 }
}

test "a hike that goes nowhere has a length of 0" {
  track = List.filled(each(1, 3), Point { x: 5, y: 5 })
  expect decode(encode(track, [], 40).code, 3).length == 0
}

test "a hike from corner to corner comes back with its length" {
  corners = path([(-1_000_000_000, -1_000_000_000), (1_000_000_000, 1_000_000_000)])
  track = List.filled_by(1_000, i => corners[i % 2])
  route = decode(encode(track, [], 200).code, 1_000)
  expect route == Route { points: track, stops: [], length: 2_825_598_697_621 }
}

test "a hike whose required points leave no room for its length is sent without one" {
  // The length takes three characters, and the second point would take two.
  track = path([(0, 0), (0, 9), (2_000, 0)])
  ends = Route { points: [track[0], track[2]], stops: [] }
  expect encode(track, [], 8) fails :too_long(9)
  expect decode(encode(track, [], each(9, 10, 11)).code, 3) == ends
  expect decode(encode(track, [], each(12, 13)).code, 3) == Route { ..ends, length: 2_009 }
  expect decode(encode(track, [], 14).code, 3) == Route { points: track, stops: [], length: 2_009 }
}

test "a track that takes more than its required points gives way to the length, though it fits" {
  track = path([(0, 0), (5, 9), (2_000, 0)])
  ends = Route { points: [track[0], track[2]], stops: [] }
  expect encode(track, [], 11) == Encoded { code: "bccaDEdaa", deviation: 9 }
  expect decode("bccaDEdaa", 3) == ends
  expect decode(encode(track, [], 12).code, 3) == Route { ..ends, length: 2_005 }
  expect decode(encode(track, [], 14).code, 3) == Route { points: track, stops: [], length: 2_005 }
}

test "a stop outlasts a point that matters more to the shape" {
  route = decode(encode(peak, [Stop { at: 1, name: "hut" }], 20).code, 9)
  expect route.points == [peak[0], peak[1], peak[4]]
  expect route.stops == [Stop { at: 1, name: "hut" }]
}

test "a thinned way back still folds" {
  way_out = List.filled_by(60, i => Point { x: i * 40, y: i * i * 7 % 300 })
  track = way_out + way_out[..59].reversed()
  one_way = encode(way_out, [], 100)
  both_ways = encode(track, [], 106)
  points = decode(both_ways.code, track.size).points
  expect points == points.reversed()
  expect 0 < both_ways.deviation <= one_way.deviation
}

test "milling about between the stops doesn't crowd out the hike" {
  var rng = random.new(1)
  car_park = List.filled_by(300, _ => Point { x: rng.below(2), y: rng.below(2) })
  stops = [(1, 0), (0, 1), (1, 1)].map(((x, y)) => Stop {
    at: car_park.find(Point { x, y }) else panic("300 tries reach each corner"),
    name: "car",
  })

  track = car_park + peak[1..]
  expect encode(track, stops.sorted_by(stop => stop.at), 70).deviation <= 2
}

test "a long track's deviation is the model's worst distance, rounded up" {
  // Each point's x is its index, so the route shows which were kept.
  var rng = random.new(2)
  track = List.filled_by(2_000, x => Point { x, y: x * x / 900 + rng.below(40) })
  encoded = encode(track, [Stop { at: 700, name: "hut" }], each(30, 200, 1_000))
  points = decode(encoded.code, track.size).points
  expect points.map(point => point.x).is_sorted() and points.all(point => point == track[point.x])

  var worst = 0.0
  for leg in 1..points.size {
    (from, to) = (points[leg - 1], points[leg])
    for point in track[from.x..to.x] { worst = max(worst, distance_to_leg(point, from, to)) }
  }

  expect worst - float_error <= F64(encoded.deviation) < worst + 1.0 + float_error
}

test "a stop on the way back is decoded on the way back" {
  there_and_back = peak + peak[..4].reversed()
  route = decode(encode(there_and_back, [Stop { at: 6, name: "top" }], 28).code, 9)
  expect route.points == [0, 2, 3, 4, 5, 6, 8].map(at => there_and_back[at])
  expect route.stops == [Stop { at: 5, name: "top" }]
}

// The required points alone, as a track of their own.
fn required_route(track: [Point], stops: [Stop]) -> Route {
  required = Set.of([0] + stops.map(stop => stop.at) + [track.size - 1]).keys()
  Route {
    points: required.map(at => track[at]),
    stops: stops.map(stop => Stop { ..stop, at: required.count(at => at < stop.at) }),
  }
}

// Checks a hike against the spec's words, knowing nothing of how the points are chosen.
fn expect_promises(track: [Point], stop_picks: [u8], limit: Size) {
  indexes = stop_picks.first_items(3).map(pick => Int(pick) % track.size).sorted()
  stops = indexes.map(at => Stop { at, name: "{at}" })

  bare = required_route(track, stops)
  needed = codec.write(bare).size
  if needed > limit {
    expect encode(track, stops, limit) fails :too_long(size) and size == needed
    return
  }

  encoded = encode(track, stops, limit)
  expect encoded.code.size <= limit
  expect encoded.code.bytes.all(byte => byte.is_letter() or byte.is_digit())

  expect decode(encoded.code[..limit % encoded.code.size], track.size) fails :cut_short
  expect decode(encoded.code[..encoded.code.size - 1], track.size) fails :cut_short

  Route { points, stops: decoded_stops, length } = decode(encoded.code, track.size)
  if length is none {
    expect codec.write(Route { ..bare, length: length_of(track) }).size > limit
    is_short = codec.write(Route { points: track, stops }).size <= needed
    expect points == (if is_short { track } else { bare.points })
  } else {
    expect is_length(length, track)
  }

  expect points.first() == track.first() and points.last() == track.last()
  expect decoded_stops.map(stop => (stop.name, points[stop.at]))
    == stops.map(stop => (stop.name, track[stop.at]))

  for point in track {
    var nearest = distance_to_leg(point, points[0], points[0])
    for i in 1..points.size {
      nearest = min(nearest, distance_to_leg(point, points[i - 1], points[i]))
    }

    expect nearest <= F64(encoded.deviation) + float_error
  }
}

test "any track keeps the spec's promises" (
  first: Point,
  others: List<Point>,
  picks: List<u8>,
  limit: u8,
) {
  expect_promises([first] + others, picks, limit)
}

type TightLimit = Int where 10 <= it <= 70

test "a track that crosses itself keeps the spec's promises" (
  places: List<Place>,
  picks: List<u8>,
  limit: TightLimit,
) {
  expect_promises(tour([0] + places), picks, limit)
}

// A slow model of which points stay, for a track that never comes back to a place. It adds the
// point that's farthest from its leg while there's room, and ends at the closest route that it has
// seen.
// No points stay if the start and the finish won't fit. All the others give way to the length.
fn plain_thinning(track: [Point], limit: Size) -> List<Point> {
  ends: List<Point> = [track[0], track[track.size - 1]]
  needed = codec.write(Route { points: ends, stops: [] }).size
  if needed > limit { return [] }
  if codec.write(Route { points: track, stops: [] }).size <= needed { return track }

  length = length_of(track)
  if codec.write(Route { points: track, stops: [], length }).size <= limit { return track }

  var kept: List<Size> = [0, track.size - 1], best = ends, least_square = Int.max_value()
  loop {
    points = kept.map(at => track[at])
    if codec.write(Route { points, stops: [], length }).size > limit { return best }

    // On a tie, the longer leg is split, and then the earlier one.
    legs = List.filled_by(kept.size - 1, i => (kept[i], kept[i + 1]))
    (from, to) =
      legs.max_by(((a, b)) => (farthest(track, a, b).square, b - a, -a)) else panic("there's a leg")
    worst = farthest(track, from, to)
    if worst.square <= least_square { (best, least_square) = (points, worst.square) }
    if worst.square == 0 { return best }
    kept = (kept + [worst.at]).sorted()
  }
}

test "at every limit, the points that stay are the model's" (seed: u64) {
  // In a narrow band, each point takes just two characters, and many are tied or nearly in line.
  var rng = random.new(seed)
  width = each(3, 15, 900)
  track = List.filled_by(30, x => Point { x, y: rng.below(width) })
  for limit in 0..100 {
    expected = plain_thinning(track, limit)
    if expected.is_empty() {
      expect encode(track, [], limit) fails :too_long(_)
    } else {
      expect decode(encode(track, [], limit).code, track.size).points == expected
    }
  }
}

test "one more character doesn't spoil a route that has lost a loop" {
  track = tour([3, 0, 4, 3, 1, 3, 5])
  expect encode(track, [], 29).deviation == 553
  expect encode(track, [], 30).deviation <= 553
}

test "one more character doesn't spoil a route that only fits by folding" {
  track = tour([0, 3, 4, 4, 4, 3, 1, 0, 2, 1, 3, 1, 0, 0, 1, 2])
  expect encode(track, [], 23).deviation <= encode(track, [], 22).deviation
}

// These tracks keep coming back to a place, so an added point may shorten a code or spoil a route.
test "more room never gives a worse route" (seed: u64, stop_count: StopCount) {
  set_time_limit(120s)
  var rng = random.new(seed)
  for _ in 0..5 {
    track = tour(List.filled_by(40, _ => rng.below(6)))
    stops = drawn_stops(edit rng, track, stop_count)
    var least = Int.max_value()
    for limit in 0..74 {
      encoded = encode(track, stops, limit) catch :too_long(_) { continue }
      expect encoded.deviation <= least
      least = encoded.deviation
    }
  }
}

// Laps fold, but their stops alone may not. So many of these tracks are shorter than their stops.
test "more room never takes the length away, and a short track is always whole" (seed: u64) {
  set_time_limit(120s)
  var rng = random.new(seed)
  lap = recorded_tour(edit rng, 2 + rng.below(2), 8)
  track = List.filled_by(6 + rng.below(6), at => lap[at % lap.size])
  stops = drawn_stops(edit rng, track, 2 + rng.below(3))
  whole = Route { points: track, stops }
  needed = codec.write(required_route(track, stops)).size
  tolerance = each(0, 15)

  var least = Int.max_value(), had_length = false
  for limit in needed..needed + 30 {
    encoded = encode_recorded(track, stops, limit, tolerance)
    route = decode(encoded.code, track.size)
    expect encoded.deviation <= least
    expect route.length is not none or not had_length
    (least, had_length) = (encoded.deviation, route.length is not none)

    if codec.write(whole).size <= needed {
      expect route.points == track and encoded.deviation == 0
      expect had_length == (codec.write(Route { ..whole, length: length_of(track) }).size <= limit)
    }
  }
}
