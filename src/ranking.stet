// Ranks a track's points by how much they matter to its shape.
//
// This is the Douglas–Peucker order: starting from the required points, the one that matters most
// is the one that's farthest from its leg.

import ./codec
import ./geometry { Farthest, Square, are_near, farthest, is_within, square_between, worst_square }
import ./passes { Bounds, Pass, are_inside, block_bounds, middle_pass, passes_by }
import ./route { Point, Stop, are_in_order }
import ./thinning { kept_indexes, route_through }
import ./visits { are_rings, previous_visits }

pub type Grouping =
  // All the visits to a place get one rank, so a stretch that's retraced loses the same points each
  // time, and still folds.
  | by_place
  // Each point of the track is ranked alone.
  | by_visit

// Which of the passes by a stand-in are moved to it.
pub type Merging =
  // Each that comes within reach. Near a crossing, that may be just some laps of the other path.
  // Those laps then differ from the rest, and don't fold.
  | by_pass
  // Those on the leg that's being split, on every lap. The laps of any other leg are moved only if
  // they all come within reach, so they stay alike.
  | by_leg

// A walk to the start may have larger bends than the laps, and so take the first groups.
const groups_to_find_laps = 32

pub data Ranking {
  // Indexes into the track, with the most important first.
  order: List<Size>,
  // The sizes to which `order` may be cut, rising. Adding a point can swing a leg away from others,
  // so these are just the sizes at which the route is no worse than at any smaller one.
  cuts: List<Size>,
}

// Whether the order has only indexes of a track of that size, and each cut is inside the order.
pub spec fn Ranking.is_of(self, track_size: Int) -> Bool {
  (every at in @order { at < track_size }) and every cut in @cuts { cut <= @order.size }
}

// Ranks up to `max_groups` groups of points. Those that change nothing are left out.
pub fn rank(track: [Point], stops: [Stop], grouping: Grouping, max_groups: Size) -> Ranking {
  proved require track.size > 0, are_in_order(stops, track.size)
  claim never panics
  claim terminates
  claim result.is_of(track.size)

  previous: List<Size> = match grouping {
    :by_place => previous_visits(track)
    :by_visit => List.filled_by(track.size, at => at)  // Each point is alone in its ring.
  }

  required = kept_indexes(track, stops, [])
  var sketch = Sketch { is_kept: List.filled(track.size, false) }
  sketch.keep(track, required)

  var least_square = worst_square(track, required)
  var order = required.flat_map(at => sketch.other_visits(previous, at)), cuts = List<Size>()
  sketch.keep(track, order)

  for _ in 0..=max_groups {
    worst = sketch.worst()
    var square = worst?.farthest.square else 0

    // A leg that ends where it began is left out of the route, unless both its ends are required.
    // Its points then belong to a longer leg, which may pass closer, so the route is measured.
    if worst is some(leg) and track[leg.from] == track[leg.to] {
      square = worst_square(track, kept_indexes(track, stops, order))
    }

    if square <= least_square {
      least_square = square
      cuts.push(order.size)
    }

    at = worst?.farthest.at else break
    visits = [at] + sketch.other_visits(previous, at)
    sketch.keep(track, visits)
    order.extend(visits)
  }

  Ranking { order, cuts }
}

// Ranks groups of points until their code outgrows `limit`. A group has a point from each pass by a
// place, and one of them stands in for the rest. So the passes keep the same points, and fold.
//
// It also returns the track with each ranked point moved to its stand-in.
pub fn rank_passes(
  track: [Point],
  stops: [Stop],
  merging: Merging,
  limit: Size,
  tolerance: Size,
) -> (Ranking, List<Point>) {
  proved require track.size > 0, are_in_order(stops, track.size)
  claim never panics
  claim terminates
  claim result.0.is_of(track.size) and has_stand_ins(result.1, track, tolerance)
  claim every at in kept_indexes(track, stops, []) { result.1[at] == track[at] }

  required = kept_indexes(track, stops, [])
  var sketch = Sketch { is_kept: List.filled(track.size, false) }
  sketch.keep(track, required)

  blocks = block_bounds(track)
  var least_square = worst_square(track, required)
  var merger = Merger { sketch, moved: copy track }, cuts = List<Size>()

  // A stop can't move, so it stands in for the other passes. But if it's out of reach of some laps,
  // moving just the rest would make the laps differ, which costs more than one break at the stop.
  stop_reach = reach_for(tolerance, least_square)
  for at in required {
    invariant merger.is_sound(track, tolerance) and merger.pins(track, required)

    if at == 0 or at == track.size - 1 { continue }
    passes = passes_by(track, blocks, track[at], stop_reach)
    if passes.all(pass => is_within(track[pass.nearest], track[at], stop_reach)) {
      merger.merge(track, passes, at, stop_reach)
    }
  }

  for groups in 0..=most_places(limit) {
    invariant merger.is_sound(track, tolerance) and merger.pins(track, required)
    invariant every cut in cuts { cut <= merger.order.size }

    // A move is never undone, so once no leg is worse than one, more points can't help.
    leg = merger.sketch.worst()
    if leg is not some(worst) or worst.farthest.square <= merger.worst_move {
      if merger.worst_move < least_square { cuts.push(merger.order.size) }
      break
    }

    // A leg that ends where it began may be left out of the route, so it's no measure of a cut.
    Farthest { at, square } = worst.farthest
    if square < least_square and merger.moved[worst.from] != merger.moved[worst.to] {
      least_square = square
      cuts.push(merger.order.size)
    }

    // With many laps, a group can cost a search of the whole track and many characters. The code is
    // measured at the same times whatever the limit, so a larger one never ends the ranking sooner.
    if groups.is_power_of_two() {
      size = merger.code_size(stops)
      if size > limit { break }

      // Merging by leg is for many laps, which fold to under half a character a point. Without them
      // its groups are small, and it would search the track far more often than merging by pass.
      has_laps = 2 * size <= merger.order.size
      if merging is :by_leg and groups >= groups_to_find_laps and not has_laps { break }
    }

    reach = reach_for(tolerance, square)
    (stand_in, passes) = match merging {
      :by_pass => group_by_pass(track, blocks, at, reach)
      :by_leg => merger.group_by_leg(track, blocks, worst, reach)
    }

    merger.merge(track, passes, stand_in, reach)

    // The merge may have passed over this leg, which would then stay the worst for good.
    if not merger.sketch.is_kept[worst.from + 1..worst.to].has(true) { merger.keep([at]) }
  }

  (Ranking { order: merger.order, cuts }, merger.moved)
}

// Whether each point of `moved` is one of the track's, within `tolerance` of the one at its index.
pub spec fn has_stand_ins(moved: [Point], track: [Point], tolerance: Int) -> Bool {
  moved.size == track.size
    and every at, point in moved { track.has(point) and are_near(track[at], point, tolerance) }
}

// The first step to a place takes at least two characters.
pub fn most_places(limit: Size) -> Size { limit / 2 }

// How far a point may be moved. To move one farther than the route strays would make it worse.
fn reach_for(tolerance: Size, worst: Square) -> Size { min(tolerance, worst.isqrt()) }

// Returns the index of a stand-in for the point at `at`, and the passes that may be moved to it.
fn group_by_pass(track: [Point], blocks: [Bounds], at: Size, reach: Size) -> (Size, List<Pass>) {
  proved require at < track.size
  claim result.0 < track.size and are_inside(result.1, track.size)

  stand_in = middle_pass(track, passes_by(track, blocks, track[at], reach), at, reach)
  (stand_in, passes_by(track, blocks, track[stand_in], reach))
}

// A route so far, in which passes share their points.
type Merger {
  sketch: Sketch,
  // The track, with the points in `order` moved to their stand-ins.
  moved: List<Point>,
  order: List<Size> = [],
  worst_move: Square = 0,
}

spec fn Merger.is_sound(self, track: [Point], tolerance: Int) -> Bool {
  @sketch.is_kept.size == track.size
    and has_stand_ins(@moved, track, tolerance)
    and every at in @order { at < track.size }
}

// Whether these points are kept where they were, so that no merge can move them.
spec fn Merger.pins(self, track: [Point], indexes: [Size]) -> Bool {
  every at in indexes {
    @sketch.is_kept.get(at) == true and @moved.get(at) == track.get(at)
  }
}

// Returns the index of a stand-in for a leg's farthest point, and the passes that may be moved to
// it. It's chosen from that leg's laps, since another path would draw it off to one side.
fn Merger.group_by_leg(
  self,
  track: [Point],
  blocks: [Bounds],
  leg: Leg,
  reach: Size,
) -> (Size, List<Pass>) {
  proved require leg.from <= leg.farthest.at <= leg.to < track.size
  proved require track.size == @moved.size == @sketch.is_kept.size
  claim result.0 < track.size and are_inside(result.1, track.size)

  at = leg.farthest.at
  own = @ends(leg.from, leg.to)
  laps = @passes_on(passes_by(track, blocks, track[at], reach), ends => ends == own)
  stand_in = middle_pass(track, laps, at, reach)

  place = track[stand_in]
  near = passes_by(track, blocks, place, reach)
  missed = near.filter(pass => not is_within(track[pass.nearest], place, reach))
  uneven = Set.of(@legs_of(missed))
  (stand_in, @passes_on(near, ends => ends == own or not uneven.has(ends)))
}

// Returns the passes whose nearest point has been replaced by one of the wanted legs.
fn Merger.passes_on(self, passes: [Pass], is_wanted: pure fn(Ends) -> Bool) -> List<Pass> {
  proved require are_inside(passes, @moved.size), @moved.size == @sketch.is_kept.size
  claim are_inside(result, @moved.size)

  var wanted = List<Pass>()
  for i, ends in @legs_of(passes) {
    if is_wanted(ends) { wanted.push(passes[i]) }
  }

  wanted
}

// The leg that has replaced each pass's nearest point. The passes are in the track's order.
fn Merger.legs_of(self, passes: [Pass]) -> List<Ends> {
  proved require are_inside(passes, @moved.size), @moved.size == @sketch.is_kept.size
  claim result.size == passes.size

  var legs = List<Ends>(), from: Size = 0, to: Size = 0
  for pass in passes {
    // One leg may hold every lap, so its ends are only searched for once.
    at = pass.nearest
    if at >= to {
      from = @sketch.is_kept[..at].find_last_where(kept => kept) else at
      to = at + (@sketch.is_kept[at..].find(true) else 0)
    }

    legs.push(@ends(from, to))
  }

  legs
}

// Where a leg's ends are. They're sorted, so they're the same on every lap and on the way back.
type Ends = (Point, Point)

fn Merger.ends(self, from: Size, to: Size) -> Ends {
  proved require from < @moved.size, to < @moved.size

  (a, b) = (@moved[from], @moved[to])
  if (a.x, a.y) <= (b.x, b.y) { (a, b) } else { (b, a) }
}

// Keeps the nearest point of each pass, moved to the track's point at `stand_in`. It leaves out a
// pass that doesn't come within reach, or that already has a point there.
fn Merger.merge(edit self, track: [Point], passes: [Pass], stand_in: Size, reach: Size) {
  proved require stand_in < track.size, track.size == @moved.size == @sketch.is_kept.size
  proved require are_inside(passes, track.size)
  claim @moved.size == track.size == @sketch.is_kept.size and @order.size >= (old @order).size
  claim every at in @order { (old @order).has(at) or at < track.size }
  claim every at in 0..track.size {
    @moved[at] == (old @moved)[at]
      or (@moved[at] == track[stand_in] and are_near(track[at], @moved[at], reach))
  }

  claim every at in 0..track.size {
    if (old @sketch).is_kept[at] { @sketch.is_kept[at] and @moved[at] == (old @moved)[at] }
  }

  place = track[stand_in]
  var visits = List<Size>()
  for pass in passes {
    at = pass.nearest
    if @sketch.is_kept[at] or not is_within(track[at], place, reach) { continue }
    if @has_point_near(pass, place, reach) { continue }
    @moved[at] = place
    @worst_move = max(@worst_move, square_between(track[at], place))
    visits.push(at)
  }

  @keep(visits)
}

fn Merger.has_point_near(self, pass: Pass, place: Point, reach: Size) -> Bool {
  proved require pass.to <= @moved.size == @sketch.is_kept.size

  for at in pass.from..pass.to {
    if @sketch.is_kept[at] and is_within(@moved[at], place, reach) { return true }
  }

  false
}

fn Merger.keep(edit self, indexes: [Size]) {
  proved require @sketch.is_kept.size == @moved.size, every at in indexes { at < @moved.size }

  @sketch.keep(@moved, indexes)
  @order.extend(indexes)
}

fn Merger.code_size(self, stops: [Stop]) -> Size {
  proved require @moved.size > 0, are_in_order(stops, @moved.size)
  proved require every at in @order { at < @moved.size }

  codec.write(route_through(@moved, stops, kept_indexes(@moved, stops, @order))).size
}

// The route so far.
type Sketch {
  is_kept: List<Bool>,
  // The legs that miss a point. One that has since been split stays until it comes to the top.
  legs: Heap<Leg> = Heap(),
}
  claim every leg in @legs.items() {
    leg.from <= leg.farthest.at <= leg.to and leg.from < leg.to < @is_kept.size
  }

type Leg { from: Size, to: Size, farthest: Farthest }

// On a tie, the leg that replaces more points is worse, and then the earlier one.
fn is_worse(a: Leg, b: Leg) -> Bool {
  (a.farthest.square, a.to - a.from, b.from) > (b.farthest.square, b.to - b.from, a.from)
}

// The visits to a place that come before `at` in its ring, as far as one that's kept.
fn Sketch.other_visits(self, previous: [Size], at: Size) -> List<Size> {
  proved require are_rings(previous), at < previous.size == @is_kept.size
  claim never panics
  claim terminates
  claim every visit in result { visit < previous.size }

  var visits = List<Size>(), visit = previous[at]

  // No two links lead to the same visit, so the walk can't repeat one before it's back at `at`.
  spec var is_seen = List.filled(previous.size, false)
  while visit != at and not @is_kept[visit] {
    decreases is_seen.count(seen => not seen)
    invariant not is_seen[visit] and not is_seen[at]
    invariant every from in 0..previous.size {
      if is_seen[previous[from]] or previous[from] == visit { from == at or is_seen[from] }
    }

    spec is_seen[visit] = true
    visits.push(visit)
    visit = previous[visit]
  }

  visits
}

// All are marked before any is measured, or a leg with many visits would be measured for each.
fn Sketch.keep(edit self, track: [Point], indexes: [Size]) {
  proved require @is_kept.size == track.size, every at in indexes { at < track.size }
  claim @is_kept.size == track.size
  claim every at in 0..track.size { @is_kept[at] == ((old @is_kept)[at] or indexes.has(at)) }

  for at in indexes { @is_kept[at] = true }
  for at in indexes {
    if @is_kept[..at].find_last_where(kept => kept) is some(from) { @measure(track, from, at) }
    if @is_kept[at + 1..].find(true) is some(gap) { @measure(track, at, at + 1 + gap) }
  }
}

fn Sketch.measure(edit self, track: [Point], from: Size, to: Size) {
  proved require from < to < track.size == @is_kept.size

  leg = Leg { from, to, farthest: farthest(track, from, to) }
  if leg.farthest.square > 0 { @legs.push(leg, is_worse) }
}

// The leg that misses a point by the most, or none if all the points are on their legs.
fn Sketch.worst(edit self) -> Leg? {
  claim if result is some(leg) { leg.from <= leg.farthest.at <= leg.to < @is_kept.size }

  while @legs.peek() is some(leg) {
    if not @is_kept[leg.from + 1..leg.to].has(true) { return leg }
    @legs.pop(is_worse)
  }

  none
}
