// What follows from a deviation that covers each point that was moved or dropped.
part of trail

proof fn route_is_near(route: [Point], track: [Point], kept: [Size], distance: Size) {
  require keeps_required(track, [], kept),
    route.size == kept.size,
    is_cover(route, track, kept, distance)
  claim every point in track { is_near_route(point, route, distance) }
  claim kept.size <= track.size

  prove every at, point in track { is_near_route(point, route, distance) } by {
    // The leg that ends at the next kept point is the one that replaced this point.
    leg = kept.find_where(index => index >= at) else 0
    ends_are_near(route[max(leg - 1, 0)], route[leg], point, distance)
  }
}

proof fn whole_track_has_no_deviation(track: [Point], kept: [Size], distance: Size) {
  require are_rising(kept, track.size)
  require is_least_cover(kept.map(at => track[at]), track, kept, distance)
  claim if (every i, at in kept { at == i }) { distance == 0 }
}
