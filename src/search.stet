// Searches a ranking of a track's points for as many as fit a limit.

import ./geometry { deviation, deviation_from, is_least_cover }
import ./merging { Merging, has_stand_ins, rank_passes }
import ./ranking { Ranking, most_places, rank }
import ./route { Point, Stop, are_in_order }
import ./thinning { code_through, keeps_required, kept_indexes }

// Returns the indexes of the required points, and of as many others as fit beside the length. It's
// none only if even the required ones don't.
pub fn most_that_fit(
  track: [Point],
  stops: [Stop],
  length: Size?,
  required: [Size],
  limit: Size,
) -> List<Size>? {
  proved require are_in_order(stops, track.size), keeps_required(track, stops, required)
  claim if result is some(kept) {
    keeps_required(track, stops, kept) and code_through(track, stops, kept, length).size <= limit
  } else {
    code_through(track, stops, required, length).size > limit
  }

  // Keeping every visit to a place lets retraced stretches fold. But where a hiker has milled
  // about, those visits can crowd out the rest of the hike, so the other way is tried too.
  max_groups = most_places(limit)
  by_place =
    best_cut(track, stops, length, required, limit, rank(track, stops, :by_place, max_groups))
  by_visit =
    best_cut(track, stops, length, required, limit, rank(track, stops, :by_visit, max_groups))
  best = if deviation(track, by_visit) < deviation(track, by_place) { by_visit } else { by_place }

  // Where no cut fits, `best_cut` falls back on the required points without trying them.
  if best == required and code_through(track, stops, required, length).size > limit { return none }
  best
}

// A route with stand-ins, before it's written.
pub data Draft {
  // The track, with some points moved to their stand-ins.
  moved: List<Point>,
  // The indexes of the route's points.
  kept: List<Size>,
  deviation: Size,
}

// Merges a track's passes, and keeps as many points as fit beside the length.
pub fn draft_with_stand_ins(
  track: [Point],
  stops: [Stop],
  length: Size?,
  merging: Merging,
  limit: Size,
  tolerance: Size,
) -> Draft {
  proved require track.size > 0, are_in_order(stops, track.size)
  claim never panics
  claim terminates
  claim has_stand_ins(result.moved, track, tolerance) and keeps_required(track, stops, result.kept)
  claim every at in kept_indexes(track, stops, []) { result.moved[at] == track[at] }
  claim is_least_cover(
    result.kept.map(at => result.moved[at]),
    track,
    result.kept,
    result.deviation,
  )

  (ranking, moved) = rank_passes(track, stops, merging, limit, tolerance)
  kept = best_cut(moved, stops, length, kept_indexes(track, stops, []), limit, ranking)
  Draft { moved, kept, deviation: deviation_from(kept.map(at => moved[at]), track, kept) }
}

// Returns the required points, and as many of the highest ranked as fit beside the length.
fn best_cut(
  track: [Point],
  stops: [Stop],
  length: Size?,
  required: [Size],
  limit: Size,
  ranking: Ranking,
) -> List<Size> {
  proved require are_in_order(stops, track.size), keeps_required(track, stops, required)
  proved require ranking.is_of(track.size)
  claim keeps_required(track, stops, result)
  claim result == required or code_through(track, stops, result, length).size <= limit

  // A binary search. An added point can shorten a code by completing a retrace, so this may miss a
  // later cut that fits, but it only returns one that it has tried. It spans as many cuts as the
  // track could have, however few were ranked. That way every limit tries them in the same order,
  // and a larger limit never ends at an earlier cut.
  var best = copy required, low = 0, high = track.size
  while low < high {
    middle = (low + high) / 2
    cut = ranking.cuts.get(middle) else {
      high = middle
      continue
    }

    kept = kept_indexes(track, stops, ranking.order[..cut])
    if code_through(track, stops, kept, length).size <= limit {
      best = kept
      low = middle + 1
    } else {
      high = middle
    }
  }

  best
}
