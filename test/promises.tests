// What has to hold for any track, at any limit.

import random
import ../src/codec
import ../src/helpers {
  Place, StopCount, distance_to_leg, drawn_stops, float_error, is_length, recorded_tour, tour,
}
import ../src/length { length_of }
import ../src/route { Point, Route, Stop }
import ../trail { Encoded, decode, encode, encode_recorded }

// The required points alone, as a track of their own.
fn required_route(track: [Point], stops: [Stop]) -> Route {
  required = Set.of([0] + stops.map(stop => stop.at) + [track.size - 1]).keys()
  Route {
    points: required.map(at => track[at]),
    stops: stops.map(stop => Stop { ..stop, at: required.count(at => at < stop.at) }),
  }
}

// Checks a hike against the spec's words, knowing nothing of how the points are chosen.
fn expect_promises(track: [Point], stop_picks: [u8], limit: Size) {
  indexes = stop_picks.first_items(3).map(pick => Int(pick) % track.size).sorted()
  stops = indexes.map(at => Stop { at, name: "{at}" })

  bare = required_route(track, stops)
  needed = codec.write(bare).size
  if needed > limit {
    expect encode(track, stops, limit) fails :too_long(size) and size == needed
    return
  }

  encoded = encode(track, stops, limit)
  expect encoded.code.size <= limit
  expect encoded.code.bytes.all(byte => byte.is_letter() or byte.is_digit())

  expect decode(encoded.code[..limit % encoded.code.size], track.size) fails :cut_short
  expect decode(encoded.code[..encoded.code.size - 1], track.size) fails :cut_short

  Route { points, stops: decoded_stops, length } = decode(encoded.code, track.size)
  if length is none {
    expect codec.write(Route { ..bare, length: length_of(track) }).size > limit
    is_short = codec.write(Route { points: track, stops }).size <= needed
    expect points == (if is_short { track } else { bare.points })
  } else {
    expect is_length(length, track)
  }

  expect points.first() == track.first() and points.last() == track.last()
  expect decoded_stops.map(stop => (stop.name, points[stop.at]))
    == stops.map(stop => (stop.name, track[stop.at]))

  for point in track {
    var nearest = distance_to_leg(point, points[0], points[0])
    for i in 1..points.size {
      nearest = min(nearest, distance_to_leg(point, points[i - 1], points[i]))
    }

    expect nearest <= F64(encoded.deviation) + float_error
  }
}

test "any track keeps the spec's promises" (
  first: Point,
  others: List<Point>,
  picks: List<u8>,
  limit: u8,
) {
  expect_promises([first] + others, picks, limit)
}

type TightLimit = Int where 10 <= it <= 70

test "a track that crosses itself keeps the spec's promises" (
  places: List<Place>,
  picks: List<u8>,
  limit: TightLimit,
) {
  expect_promises(tour([0] + places), picks, limit)
}

// Checks a track's answers at rising limits. None has a larger deviation than the one before, or
// lacks a length that the one before had.
pub fn expect_more_room_is_no_worse(track: [Point], answers: [Encoded]) {
  var least = Int.max_value(), had_length = false
  for encoded in answers {
    has_length = decode(encoded.code, track.size).length is not none
    expect encoded.deviation <= least
    expect has_length or not had_length
    (least, had_length) = (encoded.deviation, has_length)
  }
}

test "one more character doesn't spoil a route that has lost a loop" {
  track = tour([3, 0, 4, 3, 1, 3, 5])
  expect encode(track, [], 29).deviation == 553
  expect encode(track, [], 30).deviation <= 553
}

test "one more character doesn't spoil a route that only fits by folding" {
  track = tour([0, 3, 4, 4, 4, 3, 1, 0, 2, 1, 3, 1, 0, 0, 1, 2])
  expect encode(track, [], 23).deviation <= encode(track, [], 22).deviation
}

// These tracks keep coming back to a place, so an added point may shorten a code or spoil a route.
test "more room never gives a worse route" (seed: u64, stop_count: StopCount) {
  set_time_limit(120s)
  var rng = random.new(seed)
  for _ in 0..5 {
    track = tour(List.filled_by(40, _ => rng.below(6)))
    stops = drawn_stops(edit rng, track, stop_count)
    var answers = List<Encoded>()
    for limit in 0..74 {
      encoded = encode(track, stops, limit) catch :too_long(_) { continue }
      answers.push(encoded)
    }

    expect_more_room_is_no_worse(track, answers)
  }
}

// Laps fold, but their stops alone may not. So many of these tracks are shorter than their stops.
test "more room never takes the length away, and a short track is always whole" (seed: u64) {
  set_time_limit(120s)
  var rng = random.new(seed)
  lap = recorded_tour(edit rng, 2 + rng.below(2), 8)
  track = List.filled_by(6 + rng.below(6), at => lap[at % lap.size])
  stops = drawn_stops(edit rng, track, 2 + rng.below(3))
  whole = Route { points: track, stops }
  needed = codec.write(required_route(track, stops)).size
  tolerance = each(0, 15)

  answers = List.filled_by(30, spare => encode_recorded(track, stops, needed + spare, tolerance))
  expect_more_room_is_no_worse(track, answers)

  if codec.write(whole).size > needed { return }
  size_with_length = codec.write(Route { ..whole, length: length_of(track) }).size
  for spare, encoded in answers {
    route = decode(encoded.code, track.size)
    expect route.points == track and encoded.deviation == 0
    expect (route.length is not none) == (size_with_length <= needed + spare)
  }
}
