import random
import ./geometry { deviation, deviation_from }
import ./helpers { path, recorded_tour, stops_at }

const there_and_back = path([(0, 0), (100, 50), (200, 0), (100, 47), (0, 3)])

test "a recorded way back is ranked with the way out, and they share a point" {
  (merging, y): (Merging, Int) = each((:by_pass, 47), (:by_leg, 50))
  (ranking, moved) = rank_passes(there_and_back, [], merging, 99, 3)
  expect ranking == Ranking { order: [2, 1, 3], cuts: [1, 3] }
  expect moved == path([(0, 0), (100, y), (200, 0), (100, y), (0, 3)])
}

test "passes that are farther apart than the tolerance are ranked apart" {
  expect rank_passes(there_and_back, [], each(Merging.all), 99, 2)
    == (Ranking { order: [2, 1, 3], cuts: [1, 2, 3] }, there_and_back)
}

test "a stop stands in for the other pass, and never for another stop" {
  expect rank_passes(there_and_back, stops_at([1]), each(Merging.all), 99, 3).1
    == path([(0, 0), (100, 50), (200, 0), (100, 50), (0, 3)])
  expect rank_passes(there_and_back, stops_at([1, 3]), each(Merging.all), 99, 3).1 == there_and_back
}

test "a stop that's out of reach of one lap stands in for none" {
  laps = path([(0, 0), (100, 50), (200, 0), (100, 47), (0, 0), (100, 45), (200, 0)])
  expect rank_passes(laps, stops_at([1]), each(Merging.all), 99, 3).1[3] != laps[1]
}

test "by leg, the laps of a path that passes near a stand-in are moved together or not at all" {
  // Each lap goes out by a bend, and comes back straight, passing 4 from that bend.
  lap = path([(0, 0), (500, 60), (1_000, 0), (1_000, 56), (500, 56), (0, 56)])
  var laps = lap + lap + [lap[0]]
  stops = stops_at([2, 3, 5, 6, 8, 9, 11])
  expect rank_passes(laps, stops, :by_leg, 999, 5).1.count(point => point == lap[1]) == 4

  // Now the second way back is out of reach, so neither is moved to the bend.
  laps[10].y = 54
  expect rank_passes(laps, stops, :by_leg, 999, 5).1.count(point => point == lap[1]) == 2
}

test "with stand-ins, each cut is no worse than those before" (seed: u64, tolerance: u8) {
  var rng = random.new(seed)
  track = recorded_tour(edit rng, 40, each(2, 20, 300))
  stops = stops_at([rng.below(track.size)])
  merging = each(Merging.all)
  (ranking, moved) = rank_passes(track, stops, merging, 1_000, tolerance)

  var least = deviation(track, kept_indexes(track, stops, []))
  for cut in ranking.cuts {
    kept = kept_indexes(moved, stops, ranking.order[..cut])
    now = deviation_from(kept.map(at => moved[at]), track, kept)
    expect now <= least
    least = now
  }

  // Merging by leg may give up, since there aren't many laps.
  if merging is :by_pass { expect least <= tolerance }
}

test "ranking ends soon after the code has outgrown the limit" {
  // Each point takes six characters, so 16 of them are too many, though 40 places might fit.
  zigzag = List.filled_by(100, i => Point { x: 1_000 * i, y: i % 2 * 1_000 })
  expect rank_passes(zigzag, [], each(Merging.all), 80, 3).0.order.size == 16
}

test "merging by leg gives up after 32 groups, unless they fold as many laps do" {
  lap = List.filled_by(100, i => Point { x: 1_000 * i, y: i * i % 101 * 1_000 })
  expect rank_passes(lap, [], :by_leg, 9_999, 3).0.order.size == 32

  laps = List.filled_by(30 * lap.size, at => lap[at % lap.size])
  order = rank_passes(laps, [], :by_leg, 9_999, 3).0.order
  expect Set.of(order.map(at => at % lap.size)).size > 64
}
