// Finds where a list of points passes through the same place more than once.

import ./route { Point }

// Whether each index links to another, and no two link to the same one. Following the links then
// always leads back to where it began.
pub spec fn are_rings(previous: [Size]) -> Bool {
  every i in 0..previous.size {
    previous[i] < previous.size and every j in 0..i { previous[j] != previous[i] }
  }
}

// Links the visits to each place in a ring. For each point, this gives the index of the visit
// before it, or for a first visit, the index of the last one.
pub fn previous_visits(points: [Point]) -> List<Size> {
  claim result.size == points.size and are_rings(result)

  var previous = List<Size>(), first_visits = Map<Point, Size>()
  for at, point in points {
    // The new index links to itself, and trading two links keeps them all different.
    invariant previous.size == at and are_rings(previous)
    invariant every _, first in first_visits { first < at }

    previous.push(at)
    previous.swap(first_visits.get_or_insert(point, at), at)
  }

  previous
}

expect previous_visits([5, 6, 5, 7, 5, 6].map(x => Point { x, y: 0 })) == [4, 5, 0, 3, 2, 1]
