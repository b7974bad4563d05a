import ./geometry { deviation }
import ./helpers { Place, path, stops_at, tour }

const hill_then_flat = path([(0, 0), (10, 24), (20, 40), (30, 29), (40, 0), (50, 0), (60, 0)])

test "bigger bends come first, and a point that's in line is left out" {
  expect rank(hill_then_flat, [], :by_place, 9).order == [2, 4, 3, 1]
}

test "bends are measured from the required points" {
  expect rank(hill_then_flat, stops_at([2, 4]), :by_place, 9).order == [3, 1]
}

test "the last cut has no more places than were asked for" {
  expect rank(hill_then_flat, [], :by_place, 2).cuts == [0, 1, 2]
}

test "the way back is ranked with the way out" {
  track = path([(0, 0), (10, 5), (20, 0), (10, 5), (0, 0)])
  expect rank(track, [], :by_place, 9) == Ranking { order: [2, 1, 3], cuts: [0, 1, 3] }
  expect rank(track, stops_at([1]), :by_place, 9) == Ranking { order: [3, 2], cuts: [1, 2] }
}

test "by visit, the way back is ranked apart" {
  track = path([(0, 0), (10, 5), (20, 0), (10, 5), (0, 0)])
  expect rank(track, [], :by_visit, 9) == Ranking { order: [2, 1, 3], cuts: [0, 1, 2, 3] }
}

test "there's no cut where a point has made the route worse" {
  zigzag = path([(0, 0), (100, 10), (110, -10), (200, 0)])
  expect rank(zigzag, [], :by_place, 9) == Ranking { order: [1, 2], cuts: [0, 2] }
}

test "each cut is no worse than those before, and the last loses nothing" (places: List<Place>) {
  track = tour([0] + places + [5])
  required: List<Size> = [0, track.size - 1]
  ranking = rank(track, [], each(Grouping.all), track.size)
  expect Set.of(required + ranking.order).size == 2 + ranking.order.size

  var least = deviation(track, required)
  for cut in ranking.cuts {
    now = deviation(track, kept_indexes(track, [], ranking.order[..cut]))
    expect now <= least
    least = now
  }

  expect least == 0
}
