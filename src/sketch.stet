// Holds a route while points are added to it, and finds the leg that misses its track by the most.

import ./geometry { Farthest, farthest }
import ./route { Point }

pub type Sketch {
  // Whether each point of the track is on the route.
  pub readonly is_kept: List<Bool>,
  // The legs that miss a point. One that has since been split stays until it comes to the top.
  legs: Heap<Leg> = Heap(),
}
  claim every leg in @legs.items() {
    leg.from <= leg.farthest.at <= leg.to and leg.from < leg.to < @is_kept.size
  }

// A straight line between the kept points at the indexes `from` and `to`.
pub data Leg { from: Size, to: Size, farthest: Farthest }

// On a tie, the leg that replaces more points is worse, and then the earlier one.
fn is_worse(a: Leg, b: Leg) -> Bool {
  (a.farthest.square, a.to - a.from, b.from) > (b.farthest.square, b.to - b.from, a.from)
}

pub fn Sketch.new(track: [Point], kept: [Size]) -> Sketch {
  proved require every at in kept { at < track.size }
  claim result.is_kept.size == track.size
  claim every at in 0..track.size { result.is_kept[at] == kept.has(at) }

  var sketch = Sketch { is_kept: List.filled(track.size, false) }
  sketch.keep(track, kept)
  sketch
}

// All are marked before any is measured, or a leg with many visits would be measured for each.
pub fn Sketch.keep(edit self, track: [Point], indexes: [Size]) {
  proved require @is_kept.size == track.size, every at in indexes { at < track.size }
  claim @is_kept.size == track.size
  claim every at in 0..track.size { @is_kept[at] == ((old @is_kept)[at] or indexes.has(at)) }

  for at in indexes { @is_kept[at] = true }
  for at in indexes {
    if @is_kept[..at].find_last_where(kept => kept) is some(from) { @measure(track, from, at) }
    if @is_kept[at + 1..].find(true) is some(gap) { @measure(track, at, at + 1 + gap) }
  }
}

fn Sketch.measure(edit self, track: [Point], from: Size, to: Size) {
  proved require from < to < track.size == @is_kept.size

  leg = Leg { from, to, farthest: farthest(track, from, to) }
  if leg.farthest.square > 0 { @legs.push(leg, is_worse) }
}

// The leg that misses a point by the most, or none if all the points are on their legs.
pub fn Sketch.worst(edit self) -> Leg? {
  claim if result is some(leg) { leg.from <= leg.farthest.at <= leg.to < @is_kept.size }

  while @legs.peek() is some(leg) {
    if not @is_split(leg) { return leg }
    @legs.pop(is_worse)
  }

  none
}

// Whether a point between a leg's ends has been kept since it was measured.
pub fn Sketch.is_split(self, leg: Leg) -> Bool {
  proved require leg.from < leg.to < @is_kept.size

  @is_kept[leg.from + 1..leg.to].has(true)
}
