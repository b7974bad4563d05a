// Which points stay, with no tolerance.

import random
import ../src/codec
import ../src/geometry { farthest }
import ../src/helpers { distance_to_leg, float_error, is_length, path }
import ../src/length { length_of }
import ../src/route { Point, Route, Stop }
import ../trail { decode, encode }
import ./tracks { peak }

test "a track that fits comes back whole" (first: Point, others: List<Point>, name: Text) {
  track = [first] + others
  stops = [Stop { at: 0, name }, Stop { at: 0, name: "湖 🥾" }, Stop { at: others.size, name: "" }]
  code = encode(track, stops, 1_000_000).code
  route = decode(code, track.size)
  expect route.points == track and route.stops == stops and is_length(route.length, track)
}

test "a track that only just fits keeps a point that's in line" {
  line = path([(0, 0), (5, 0), (10, 0)])
  expect decode(encode(line, [], 10).code, 3).points == line
  expect decode(encode(line, [], 9).code, 3).points == [line[0], line[2]]
}

test "points go in order of importance as the limit shrinks" {
  (limit, kept, worst): (Size, List<Size>, Size) =
    each((23, [0, 1, 2, 3, 4], 0), (22, [0, 2, 3, 4], 18), (18, [0, 2, 4], 41), (14, [0, 4], 400))
  encoded = encode(peak, [], limit)
  expect decode(encoded.code, 9).points == kept.map(at => peak[at])
  expect encoded.deviation == worst
  expect decode(encoded.code, 9).length == 904
}

test "a stop outlasts a point that matters more to the shape" {
  route = decode(encode(peak, [Stop { at: 1, name: "hut" }], 20).code, 9)
  expect route.points == [peak[0], peak[1], peak[4]]
  expect route.stops == [Stop { at: 1, name: "hut" }]
}

test "a stop on the way back is decoded on the way back" {
  there_and_back = peak + peak[..4].reversed()
  route = decode(encode(there_and_back, [Stop { at: 6, name: "top" }], 28).code, 9)
  expect route.points == [0, 2, 3, 4, 5, 6, 8].map(at => there_and_back[at])
  expect route.stops == [Stop { at: 5, name: "top" }]
}

test "a thinned way back still folds" {
  way_out = List.filled_by(60, i => Point { x: i * 40, y: i * i * 7 % 300 })
  track = way_out + way_out[..59].reversed()
  one_way = encode(way_out, [], 100)
  both_ways = encode(track, [], 106)
  points = decode(both_ways.code, track.size).points
  expect points == points.reversed()
  expect 0 < both_ways.deviation <= one_way.deviation
}

test "milling about between the stops doesn't crowd out the hike" {
  var rng = random.new(1)
  car_park = List.filled_by(300, _ => Point { x: rng.below(2), y: rng.below(2) })
  stops = [(1, 0), (0, 1), (1, 1)].map(((x, y)) => Stop {
    at: car_park.find(Point { x, y }) else panic("300 tries reach each corner"),
    name: "car",
  })

  track = car_park + peak[1..]
  expect encode(track, stops.sorted_by(stop => stop.at), 70).deviation <= 2
}

test "a long track's deviation is the model's worst distance, rounded up" {
  // Each point's x is its index, so the route shows which were kept.
  var rng = random.new(2)
  track = List.filled_by(2_000, x => Point { x, y: x * x / 900 + rng.below(40) })
  encoded = encode(track, [Stop { at: 700, name: "hut" }], each(30, 200, 1_000))
  points = decode(encoded.code, track.size).points
  expect points.map(point => point.x).is_sorted() and points.all(point => point == track[point.x])

  var worst = 0.0
  for leg in 1..points.size {
    (from, to) = (points[leg - 1], points[leg])
    for point in track[from.x..to.x] { worst = max(worst, distance_to_leg(point, from, to)) }
  }

  expect worst - float_error <= F64(encoded.deviation) < worst + 1.0 + float_error
}

// A slow model of which points stay, for a track that never comes back to a place. It adds the
// point that's farthest from its leg while there's room, and ends at the closest route that it has
// seen.
// No points stay if the start and the finish won't fit. All the others give way to the length.
fn plain_thinning(track: [Point], limit: Size) -> List<Point> {
  ends: List<Point> = [track[0], track[track.size - 1]]
  needed = codec.write(Route { points: ends, stops: [] }).size
  if needed > limit { return [] }
  if codec.write(Route { points: track, stops: [] }).size <= needed { return track }

  length = length_of(track)
  if codec.write(Route { points: track, stops: [], length }).size <= limit { return track }

  var kept: List<Size> = [0, track.size - 1], best = ends, least_square = Int.max_value()
  loop {
    points = kept.map(at => track[at])
    if codec.write(Route { points, stops: [], length }).size > limit { return best }

    // On a tie, the longer leg is split, and then the earlier one.
    legs = List.filled_by(kept.size - 1, i => (kept[i], kept[i + 1]))
    (from, to) =
      legs.max_by(((a, b)) => (farthest(track, a, b).square, b - a, -a)) else panic("there's a leg")
    worst = farthest(track, from, to)
    if worst.square <= least_square { (best, least_square) = (points, worst.square) }
    if worst.square == 0 { return best }
    kept = (kept + [worst.at]).sorted()
  }
}

test "at every limit, the points that stay are the model's" (seed: u64) {
  // In a narrow band, each point takes just two characters, and many are tied or nearly in line.
  var rng = random.new(seed)
  width = each(3, 15, 900)
  track = List.filled_by(30, x => Point { x, y: rng.below(width) })
  for limit in 0..100 {
    expected = plain_thinning(track, limit)
    if expected.is_empty() {
      expect encode(track, [], limit) fails :too_long(_)
    } else {
      expect decode(encode(track, [], limit).code, track.size).points == expected
    }
  }
}
