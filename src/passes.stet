// Finds where a recorded track comes back to a place, though never to quite the same point.

import ./geometry { is_within, square_between }
import ./route { Point }

// One time that a track goes by a place.
pub data Pass {
  // Its points are those at the indexes `from..to`.
  from: Size,
  to: Size,
  // The index of the first of them that's nearest to the place.
  nearest: Size,
}

// Whether each pass is a stretch of a track of that size, and holds its nearest point.
pub spec fn are_inside(passes: [Pass], track_size: Int) -> Bool {
  every pass in passes { pass.from <= pass.nearest < pass.to <= track_size }
}

// The corners of an upright rectangle.
pub type Bounds { low: Point, high: Point }

const block_size = 64

// The bounds of each block of a track's points. With these, a search skips most of the track.
pub fn block_bounds(track: [Point]) -> List<Bounds> {
  var blocks = List<Bounds>()
  for block in track.chunks(block_size) { blocks.push(bounds_of(block)) }

  blocks
}

fn bounds_of(points: [Point]) -> Bounds {
  proved require points.size > 0

  var low = points[0], high = points[0]
  for point in points {
    low = Point { x: min(low.x, point.x), y: min(low.y, point.y) }
    high = Point { x: max(high.x, point.x), y: max(high.y, point.y) }
  }

  Bounds { low, high }
}

fn Bounds.nearest_to(self, place: Point) -> Point {
  Point { x: max(@low.x, min(place.x, @high.x)), y: max(@low.y, min(place.y, @high.y)) }
}

// Returns the stretches of a track that stay within twice `reach` of a place. The margin keeps a
// signal that wavers in and out of reach from counting as several passes.
pub fn passes_by(track: [Point], blocks: [Bounds], place: Point, reach: Size) -> List<Pass> {
  claim are_inside(result, track.size)

  var passes = List<Pass>()
  for block, bounds in blocks {
    if not is_within(bounds.nearest_to(place), place, 2 * reach) { continue }
    for at in block * block_size..min((block + 1) * block_size, track.size) {
      if not is_within(track[at], place, 2 * reach) { continue }
      if edit passes.last() is some(pass) and pass.to == at {
        pass.to = at + 1
        if square_between(track[at], place) < square_between(track[pass.nearest], place) {
          pass.nearest = at
        }
      } else {
        passes.push(Pass { from: at, to: at + 1, nearest: at })
      }
    }
  }

  passes
}

// Returns the index of a point within `reach` of the one at `at`, as near as can be to the middle
// of these passes by it. A bend's farthest point is on its outermost lap, which would make a poor
// stand-in for the innermost.
pub fn middle_pass(track: [Point], passes: [Pass], at: Size, reach: Size) -> Size {
  proved require at < track.size, are_inside(passes, track.size)
  claim result < track.size

  nearest = [at] + passes.map(pass => pass.nearest)
  Bounds { low, high } = bounds_of(nearest.map(i => track[i]))
  middle = Point { x: (low.x + high.x) / 2, y: (low.y + high.y) / 2 }

  var best = at
  for i in nearest {
    is_nearer = square_between(track[i], middle) < square_between(track[best], middle)
    if is_nearer and is_within(track[i], track[at], reach) { best = i }
  }

  best
}
