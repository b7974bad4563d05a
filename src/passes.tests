import random
import ./helpers { path }
import ./route { max_coordinate }

fn passes_by_origin(track: [Point], reach: Size) -> List<Pass> {
  passes_by(track, block_bounds(track), Point { x: 0, y: 0 }, reach)
}

test "the way out and the way back are two passes" {
  track = path([(-30, 0), (-8, 0), (1, 0), (30, 0), (4, 3), (-6, 3), (-30, 3)])
  expect passes_by_origin(track, 5)
    == [Pass { from: 1, to: 3, nearest: 2 }, Pass { from: 4, to: 6, nearest: 4 }]
}

test "a pass ends only when the track is more than twice the reach away" {
  expect passes_by_origin(path([(3, 0), (10, 0), (2, 0)]), 5).size == 1
  expect passes_by_origin(path([(3, 0), (10, 1), (2, 0)]), 5).size == 2
}

test "the largest reach takes in the whole grid" {
  track = path([(-max_coordinate, -max_coordinate), (max_coordinate, max_coordinate)])
  expect passes_by_origin(track, 1 << 56) == [Pass { from: 0, to: 2, nearest: 0 }]
}

test "skipping blocks misses no point of a pass" (seed: u64, reach: u8) {
  var rng = random.new(seed), x = 0, y = 0, track = List<Point>()
  for _ in 0..500 {
    (x, y) = (x + rng.below(61) - 30, y + rng.below(61) - 30)
    track.push(Point { x, y })
  }

  place = track[rng.below(track.size)]
  found = passes_by(track, block_bounds(track), place, reach)
  for at, point in track {
    is_near = F64(point.x - place.x).hypot(F64(point.y - place.y)) < 2.0 * F64(reach) + 0.0001
    expect found.count(pass => pass.from <= at < pass.to) == if is_near { 1 } else { 0 }
  }

  for i in 1..found.size { expect found[i - 1].to < found[i].from }
}

test "the middle lap stands for the others, if it's within reach" {
  laps = path([(0, 0), (99, 0), (0, 9), (99, 0), (0, 4), (99, 0), (0, 1)])
  (reach, middle) = each((5, 4), (4, 2))
  expect middle_pass(laps, passes_by(laps, block_bounds(laps), laps[2], reach), 2, reach) == middle
}
