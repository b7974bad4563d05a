// What gives way when the required points leave little or no room for the length.

import ../src/codec
import ../src/helpers { path }
import ../src/route { Route, Stop }
import ../trail { Encoded, decode, encode, encode_recorded }

test "a hike whose required points leave no room for its length is sent without one" {
  // The length takes three characters, and the second point would take two.
  track = path([(0, 0), (0, 9), (2_000, 0)])
  ends = Route { points: [track[0], track[2]], stops: [] }
  expect encode(track, [], 8) fails :too_long(9)
  expect decode(encode(track, [], each(9, 10, 11)).code, 3) == ends
  expect decode(encode(track, [], each(12, 13)).code, 3) == Route { ..ends, length: 2_009 }
  expect decode(encode(track, [], 14).code, 3) == Route { points: track, stops: [], length: 2_009 }
}

test "a track that takes more than its required points gives way to the length, though it fits" {
  track = path([(0, 0), (5, 9), (2_000, 0)])
  ends = Route { points: [track[0], track[2]], stops: [] }
  expect encode(track, [], 11) == Encoded { code: "bccaDEdaa", deviation: 9 }
  expect decode("bccaDEdaa", 3) == ends
  expect decode(encode(track, [], 12).code, 3) == Route { ..ends, length: 2_005 }
  expect decode(encode(track, [], 14).code, 3) == Route { points: track, stops: [], length: 2_005 }
}

const shuttle = path([(0, 0), (900, 0), (0, 0), (900, 0), (0, 0), (900, 0)])
const huts = [Stop { at: 2, name: "hut" }, Stop { at: 3, name: "hut" }]

test "a track that folds shorter than its required points is still refused if those won't fit" {
  expect codec.write(Route { points: shuttle, stops: huts }).size == 22
  expect encode(shuttle, huts, 22) fails :too_long(23)

  // With the length, the required points would take 26, but the whole track takes one less.
  code = encode(shuttle, huts, 25).code
  expect code.size == 25
  expect decode(code, 6) == Route { points: shuttle, stops: huts, length: 4_500 }
}

test "a track that folds shorter than its required points is kept whole, even without its length" {
  (limit, length): (Size, Size?) = each((23, none), (24, none), (25, 4_500))
  encoded = encode(shuttle, huts, limit)
  expect decode(encoded.code, 6) == Route { points: shuttle, stops: huts, length }
  expect encoded.deviation == 0
  expect encode_recorded(shuttle, huts, limit, 15) == encoded
}
