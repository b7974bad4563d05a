// Turns a route into its code and back, losing nothing.

import ./digits
import ./errors { DecodeError }
import ./folding { fold }
import ./layout { Outline }
import ./moves { unfold }
import ./route { Route, misplaced_stop }

pub fn write(route: Route) -> Text {
  digits.write(layout.write(Outline { moves: fold(route.points), stops: route.stops }))
}

pub fn read(code: Str, max_points: Size) -> Route {
  outline = layout.read(digits.read(code))
  points = unfold(outline.moves, max_points)
  if points.is_empty() or misplaced_stop(outline.stops, points.size) is not none {
    fail DecodeError.malformed
  }

  Route { points, stops: outline.stops }
}
