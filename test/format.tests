// The exact characters of a code, since links that were already sent have to keep their meaning.

import ../src/helpers { path }
import ../src/route { Route, Stop }
import ../trail { decode, encode }
import ./tracks { lake, walk }

test "a code, worked by hand" {
  expect encode(walk, lake, 99).code == "cpdcawackbbelake"
  expect decode("cpdcawackbbelake", 99) == Route { points: walk, stops: lake, length: 15 }
  expect decode("bdcawackbbelake", 99) == Route { points: walk, stops: lake }
}

test "a code with the way back folded, worked by hand" {
  there_and_back = path([(0, 0), (10, 0), (10, 5), (10, 0), (0, 0)])
  expect encode(there_and_back, [], 99).code == "c4ecawackbcca"
  expect decode(each("c4ecawackbcca", "becawackbcca"), 99).points == there_and_back
}

test "a code with laps and a name in any script, worked by hand" {
  laps = path([(-16, 500), (0, 0), (-16, 500), (0, 0), (-16, 500)])
  stops = [Stop { at: 4, name: "Hö 湖" }]
  expect decode("bdAcAAiAdAAhacdbeeBkG307Lf", 99) == Route { points: laps, stops }
}

test "a Cyrillic or Chinese name takes about three characters a letter" {
  spot = path([(0, 0)])
  cyrillic = [Stop { at: 0, name: "Вершина" }]
  expect encode(spot, [Stop { at: 0, name: "summit hut" }], 16) fails :too_long(17)
  expect encode(spot, cyrillic, 27) fails :too_long(28)
  expect encode(spot, cyrillic, 99).code == "cabcabahABtACxADdADlAC0ADaACs"
  expect encode(spot, [Stop { at: 0, name: "山顶" }], 99).code == "cabcabacXSmAISb"
}

test "a link that was already sent has no length" {
  route = decode("becaL4YzFqGcFqRvbbgsummit", 99)
  expect route.points == path([(0, 0), (200, 400), (300, 290), (400, 0)])
  expect route.stops == [Stop { at: 1, name: "summit" }]
  expect route.length is none
}
