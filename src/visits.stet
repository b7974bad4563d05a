// Finds where a list of points passes through the same place more than once.

import ./route { Point }

// Links the visits to each place in a ring. For each point, this gives the index of the visit
// before it, or for a first visit, the index of the last one.
pub fn previous_visits(points: [Point]) -> List<Size> {
  var previous = List<Size>(), first_visits = Map<Point, Size>()
  for at, point in points {
    previous.push(at)
    previous.swap(first_visits.get_or_insert(point, at), at)
  }

  previous
}

expect previous_visits([5, 6, 5, 7, 5, 6].map(x => Point { x, y: 0 })) == [4, 5, 0, 3, 2, 1]
