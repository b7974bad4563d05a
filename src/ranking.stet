// Ranks a track's points by how much they matter to its shape.
//
// This is the Douglas–Peucker order: starting from the required points, the one that matters most
// is the one that's farthest from its leg.

import ./geometry { worst_square }
import ./route { Point, Stop, are_in_order }
import ./sketch { Sketch }
import ./thinning { kept_indexes }
import ./visits { are_rings, previous_visits }

pub type Grouping =
  // All the visits to a place get one rank, so a stretch that's retraced loses the same points each
  // time, and still folds.
  | by_place
  // Each point of the track is ranked alone.
  | by_visit

pub data Ranking {
  // Indexes into the track, with the most important first.
  order: List<Size>,
  // The sizes to which `order` may be cut, rising. Adding a point can swing a leg away from others,
  // so these are just the sizes at which the route is no worse than at any smaller one.
  cuts: List<Size>,
}

// Whether the order has only indexes of a track of that size, and each cut is inside the order.
pub spec fn Ranking.is_of(self, track_size: Int) -> Bool {
  (every at in @order { at < track_size }) and every cut in @cuts { cut <= @order.size }
}

// Ranks up to `max_groups` groups of points. Those that change nothing are left out.
pub fn rank(track: [Point], stops: [Stop], grouping: Grouping, max_groups: Size) -> Ranking {
  proved require track.size > 0, are_in_order(stops, track.size)
  claim never panics
  claim terminates
  claim result.is_of(track.size)

  previous: List<Size> = match grouping {
    :by_place => previous_visits(track)
    :by_visit => List.filled_by(track.size, at => at)  // Each point is alone in its ring.
  }

  required = kept_indexes(track, stops, [])
  var sketch = Sketch(track, required)
  var least_square = worst_square(track, required)
  var order = required.flat_map(at => other_visits(previous, sketch.is_kept, at))
  var cuts = List<Size>()
  sketch.keep(track, order)

  for _ in 0..=max_groups {
    worst = sketch.worst()
    var square = worst?.farthest.square else 0

    // A leg that ends where it began is left out of the route, unless both its ends are required.
    // Its points then belong to a longer leg, which may pass closer, so the route is measured.
    if worst is some(leg) and track[leg.from] == track[leg.to] {
      square = worst_square(track, kept_indexes(track, stops, order))
    }

    if square <= least_square {
      least_square = square
      cuts.push(order.size)
    }

    at = worst?.farthest.at else break
    visits = [at] + other_visits(previous, sketch.is_kept, at)
    sketch.keep(track, visits)
    order.extend(visits)
  }

  Ranking { order, cuts }
}

// The visits to a place that come before `at` in its ring, as far as one that's kept.
fn other_visits(previous: [Size], is_kept: [Bool], at: Size) -> List<Size> {
  proved require are_rings(previous), at < previous.size == is_kept.size
  claim never panics
  claim terminates
  claim every visit in result { visit < previous.size }

  var visits = List<Size>(), visit = previous[at]

  // No two links lead to the same visit, so the walk can't repeat one before it's back at `at`.
  spec var is_seen = List.filled(previous.size, false)
  while visit != at and not is_kept[visit] {
    decreases is_seen.count(seen => not seen)
    invariant not is_seen[visit] and not is_seen[at]
    invariant every from in 0..previous.size {
      if is_seen[previous[from]] or previous[from] == visit { from == at or is_seen[from] }
    }

    spec is_seen[visit] = true
    visits.push(visit)
    visit = previous[visit]
  }

  visits
}

// The first step to a place takes at least two characters.
pub fn most_places(limit: Size) -> Size { limit / 2 }
