// Turns a route into its code and back, losing nothing.

import ./digits
import ./errors { DecodeError }
import ./folding { fold }
import ./layout { Outline }
import ./moves { unfold }
import ./route { Route, stops_size }

pub fn write(route: Route) -> Text {
  require route.is_sound()
  claim every max_points: Size {
    if route.points.size <= max_points { read(result, max_points) == route }
  }

  claim every cut: Str, max_points: Size {
    if cut.size < result.size and result.starts_with(cut) { read(cut, max_points) fails :cut_short }
  }

  claim every byte in result.bytes { byte.is_letter() or byte.is_digit() }

  outline = Outline { moves: fold(route.points), stops: route.stops, length: route.length }
  digits.write(layout.write(outline))
}

// How many characters a length adds to a code.
pub spec fn length_size(length: Size?) -> Int {
  digits.total_width(layout.head_layout(length)) - digits.total_width(layout.head_layout(none))
}

// A length adds as many characters to one route as to another.
pub proof fn length_adds_its_size(route: Route, length: Size?) {
  require route.is_sound()
  claim write(Route { ..route, length }).size
    == write(Route { ..route, length: none }).size + length_size(length)
}

pub fn read(code: Str, max_points: Size) -> Route {
  claim never panics
  claim terminates
  claim if succeeds { result.is_sound() and result.points.size <= max_points }
  claim if succeeds { stops_size(result.stops) <= 4 * code.size }

  // A code begins with its version, and b spells version 1, which has no length.
  claim if succeeds and code.starts_with("b") { result.length is none }

  outline = layout.read(digits.read(code))
  points = unfold(outline.moves, max_points)
  route = Route { points, stops: outline.stops, length: outline.length }
  if not route.is_sound() { fail DecodeError.malformed }
  route
}
