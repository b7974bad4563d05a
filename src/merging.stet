// Ranks a recorded track's points while merging its passes, so that they fold.
//
// Points are taken in the same order as in ranking.stet. But each brings in a point from every
// other pass by its place, and all of that group are moved to one stand-in.

import ./geometry { Square, are_near, is_within, square_between, worst_square }
import ./passes { Bounds, Pass, are_inside, block_bounds, middle_pass, passes_by }
import ./ranking { Ranking, most_places }
import ./route { Point, Stop, are_in_order, are_rising }
import ./sketch { Leg, Sketch }
import ./thinning { code_through, kept_indexes }

// Which of the passes by a stand-in are moved to it.
pub type Merging =
  // Each that comes within reach. Near a crossing, that may be just some laps of the other path.
  // Those laps then differ from the rest, and don't fold.
  | by_pass
  // Those on the leg that's being split, on every lap. The laps of any other leg are moved only if
  // they all come within reach, so they stay alike.
  | by_leg

// Ranks groups of points until their code outgrows `limit`. A group has a point from each pass by a
// place, and one of them stands in for the rest. So the passes keep the same points, and fold.
//
// It also returns the track with each ranked point moved to its stand-in.
pub fn rank_passes(
  track: [Point],
  stops: [Stop],
  merging: Merging,
  limit: Size,
  tolerance: Size,
) -> (Ranking, List<Point>) {
  proved require track.size > 0, are_in_order(stops, track.size)
  claim never panics
  claim terminates
  claim result.0.is_of(track.size) and has_stand_ins(result.1, track, tolerance)
  claim every at in kept_indexes(track, stops, []) { result.1[at] == track[at] }

  required = kept_indexes(track, stops, [])
  blocks = block_bounds(track)
  var merger = Merger(track, required)
  merger.merge_at_stops(track, blocks, required, tolerance)

  for groups in 0..=most_places(limit) {
    invariant merger.is_sound(track, tolerance) and merger.pins(track, required)

    next = merger.leg_to_split()
    merger.record_cut(next)
    leg = next else break

    // With many laps, a group can cost a search of the whole track and many characters. The code is
    // measured at the same times whatever the limit, so a larger one never ends the ranking sooner.
    if groups.is_power_of_two() {
      size = merger.code_size(stops)
      if size > limit or merging.gives_up(groups, merger.order.size, size) { break }
    }

    merger.split(track, blocks, leg, merging, tolerance)
  }

  (Ranking { order: merger.order, cuts: merger.cuts }, merger.moved)
}

// How many groups are merged by leg before their code has to show that there are many laps. A walk
// to the start may have larger bends than the laps, and so take the first groups.
const groups_to_find_laps = 32

// Whether to stop merging, though there's room for more. Merging by leg is for many laps, which
// fold to under half a character a point. Without them its groups are small, and it would search
// the track far more often than merging by pass.
fn Merging.gives_up(self, groups: Size, point_count: Size, code_size: Size) -> Bool {
  has_laps = 2 * code_size <= point_count
  self is :by_leg and groups >= groups_to_find_laps and not has_laps
}

// Whether each point of `moved` is one of the track's, within `tolerance` of the one at its index.
pub spec fn has_stand_ins(moved: [Point], track: [Point], tolerance: Int) -> Bool {
  moved.size == track.size
    and every at, point in moved { track.has(point) and are_near(track[at], point, tolerance) }
}

// A route so far, in which passes share their points.
type Merger {
  sketch: Sketch,
  // The track, with the points in `order` moved to their stand-ins.
  moved: List<Point>,
  // These two are the `Ranking` so far.
  order: List<Size> = [],
  cuts: List<Size> = [],
  // The square of the least deviation so far, which a new cut has to beat.
  least_square: Square,
  // The square of the farthest that a point has been moved.
  worst_move: Square = 0,
}

fn Merger.new(track: [Point], required: [Size]) -> Merger {
  proved require are_rising(required, track.size)

  Merger {
    sketch: Sketch(track, required),
    moved: track,
    least_square: worst_square(track, required),
  }
}

spec fn Merger.is_sound(self, track: [Point], tolerance: Int) -> Bool {
  @sketch.is_kept.size == track.size
    and has_stand_ins(@moved, track, tolerance)
    and every at in @order { at < track.size }
}

// Whether these points are kept where they were, so that no merge can move them.
spec fn Merger.pins(self, track: [Point], indexes: [Size]) -> Bool {
  every at in indexes {
    @sketch.is_kept.get(at) == true and @moved.get(at) == track.get(at)
  }
}

// A stop can't move, so it stands in for the other passes. But if it's out of reach of some laps,
// moving just the rest would make the laps differ, which costs more than one break at the stop.
fn Merger.merge_at_stops(
  edit self,
  track: [Point],
  blocks: [Bounds],
  required: [Size],
  tolerance: Size,
) {
  proved require @is_sound(track, tolerance), @pins(track, required)
  claim @is_sound(track, tolerance) and @pins(track, required)

  reach = reach_for(tolerance, @least_square)
  for at in required {
    invariant @is_sound(track, tolerance) and @pins(track, required)

    if at == 0 or at == track.size - 1 { continue }
    passes = passes_by(track, blocks, track[at], reach)
    if passes.all(pass => is_within(track[pass.nearest], track[at], reach)) {
      @merge(track, passes, at, reach)
    }
  }
}

// The worst leg. A move is never undone, so once no leg is worse than the farthest move, more
// points can't help, and this is none.
fn Merger.leg_to_split(edit self) -> Leg? {
  leg = try @sketch.worst()
  if leg.farthest.square > @worst_move { leg } else { none }
}

// Lets the ranking be cut here, if the route is the best so far. Its deviation is that of the leg
// to split, or with none, that of the farthest move.
fn Merger.record_cut(edit self, to_split: Leg?) {
  // A leg that ends where it began may be left out of the route, so it's no measure of a cut.
  if to_split is some(leg) and @moved[leg.from] == @moved[leg.to] { return }

  square = to_split?.farthest.square else @worst_move
  if square < @least_square {
    @least_square = square
    @cuts.push(@order.size)
  }
}

// Splits a leg by merging the group of passes by its farthest point.
fn Merger.split(
  edit self,
  track: [Point],
  blocks: [Bounds],
  leg: Leg,
  merging: Merging,
  tolerance: Size,
) {
  proved require @is_sound(track, tolerance)
  proved require leg.from <= leg.farthest.at <= leg.to, leg.from < leg.to < track.size
  claim @is_sound(track, tolerance) and @order.size >= (old @order).size
  claim every at in 0..track.size {
    if (old @sketch).is_kept[at] { @sketch.is_kept[at] and @moved[at] == (old @moved)[at] }
  }

  reach = reach_for(tolerance, leg.farthest.square)
  (stand_in, passes) = match merging {
    :by_pass => group_by_pass(track, blocks, leg.farthest.at, reach)
    :by_leg => @group_by_leg(track, blocks, leg, reach)
  }

  @merge(track, passes, stand_in, reach)

  // The merge may have passed over this leg, which would then stay the worst for good.
  if not @sketch.is_split(leg) { @keep([leg.farthest.at]) }
}

// How far a point may be moved. To move one farther than the route strays would make it worse.
fn reach_for(tolerance: Size, worst: Square) -> Size { min(tolerance, worst.isqrt()) }

// Returns the index of a stand-in for the point at `at`, and the passes that may be moved to it.
fn group_by_pass(track: [Point], blocks: [Bounds], at: Size, reach: Size) -> (Size, List<Pass>) {
  proved require at < track.size
  claim result.0 < track.size and are_inside(result.1, track.size)

  stand_in = middle_pass(track, passes_by(track, blocks, track[at], reach), at, reach)
  (stand_in, passes_by(track, blocks, track[stand_in], reach))
}

// Returns the index of a stand-in for a leg's farthest point, and the passes that may be moved to
// it. It's chosen from that leg's laps, since another path would draw it off to one side.
fn Merger.group_by_leg(
  self,
  track: [Point],
  blocks: [Bounds],
  leg: Leg,
  reach: Size,
) -> (Size, List<Pass>) {
  proved require leg.from <= leg.farthest.at <= leg.to < track.size
  proved require track.size == @moved.size == @sketch.is_kept.size
  claim result.0 < track.size and are_inside(result.1, track.size)

  at = leg.farthest.at
  own = @ends(leg.from, leg.to)
  laps = @passes_on(passes_by(track, blocks, track[at], reach), ends => ends == own)
  stand_in = middle_pass(track, laps, at, reach)

  place = track[stand_in]
  near = passes_by(track, blocks, place, reach)
  missed = near.filter(pass => not is_within(track[pass.nearest], place, reach))
  uneven = Set.of(@legs_of(missed))
  (stand_in, @passes_on(near, ends => ends == own or not uneven.has(ends)))
}

// Returns the passes whose nearest point has been replaced by one of the wanted legs.
fn Merger.passes_on(self, passes: [Pass], is_wanted: pure fn(Ends) -> Bool) -> List<Pass> {
  proved require are_inside(passes, @moved.size), @moved.size == @sketch.is_kept.size
  claim are_inside(result, @moved.size)

  var wanted = List<Pass>()
  for i, ends in @legs_of(passes) {
    if is_wanted(ends) { wanted.push(passes[i]) }
  }

  wanted
}

// The leg that has replaced each pass's nearest point. The passes are in the track's order.
fn Merger.legs_of(self, passes: [Pass]) -> List<Ends> {
  proved require are_inside(passes, @moved.size), @moved.size == @sketch.is_kept.size
  claim result.size == passes.size

  var legs = List<Ends>(), from: Size = 0, to: Size = 0
  for pass in passes {
    // One leg may hold every lap, so its ends are only searched for once.
    at = pass.nearest
    if at >= to {
      from = @sketch.is_kept[..at].find_last_where(kept => kept) else at
      to = at + (@sketch.is_kept[at..].find(true) else 0)
    }

    legs.push(@ends(from, to))
  }

  legs
}

// Where a leg's ends are. They're sorted, so they're the same on every lap and on the way back.
type Ends = (Point, Point)

fn Merger.ends(self, from: Size, to: Size) -> Ends {
  proved require from < @moved.size, to < @moved.size

  (a, b) = (@moved[from], @moved[to])
  if (a.x, a.y) <= (b.x, b.y) { (a, b) } else { (b, a) }
}

// Keeps the nearest point of each pass, moved to the track's point at `stand_in`. It leaves out a
// pass that doesn't come within reach, or that already has a point there.
fn Merger.merge(edit self, track: [Point], passes: [Pass], stand_in: Size, reach: Size) {
  proved require stand_in < track.size, track.size == @moved.size == @sketch.is_kept.size
  proved require are_inside(passes, track.size)
  claim @moved.size == track.size == @sketch.is_kept.size and @order.size >= (old @order).size
  claim every at in @order { (old @order).has(at) or at < track.size }
  claim every at in 0..track.size {
    @moved[at] == (old @moved)[at]
      or (@moved[at] == track[stand_in] and are_near(track[at], @moved[at], reach))
  }

  claim every at in 0..track.size {
    if (old @sketch).is_kept[at] { @sketch.is_kept[at] and @moved[at] == (old @moved)[at] }
  }

  place = track[stand_in]
  var visits = List<Size>()
  for pass in passes {
    at = pass.nearest
    if @sketch.is_kept[at] or not is_within(track[at], place, reach) { continue }
    if @has_point_near(pass, place, reach) { continue }
    @moved[at] = place
    @worst_move = max(@worst_move, square_between(track[at], place))
    visits.push(at)
  }

  @keep(visits)
}

fn Merger.has_point_near(self, pass: Pass, place: Point, reach: Size) -> Bool {
  proved require pass.to <= @moved.size == @sketch.is_kept.size

  for at in pass.from..pass.to {
    if @sketch.is_kept[at] and is_within(@moved[at], place, reach) { return true }
  }

  false
}

fn Merger.keep(edit self, indexes: [Size]) {
  proved require @sketch.is_kept.size == @moved.size, every at in indexes { at < @moved.size }

  @sketch.keep(@moved, indexes)
  @order.extend(indexes)
}

fn Merger.code_size(self, stops: [Stop]) -> Size {
  proved require @moved.size > 0, are_in_order(stops, @moved.size)
  proved require every at in @order { at < @moved.size }

  code_through(@moved, stops, kept_indexes(@moved, stops, @order), none).size
}
