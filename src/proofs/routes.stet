// Why each path gives a route for each of its overlaps, and no more.
part of routes

proof fn one_more_path(plan: Plan, paths: [Path], routes: [Route], next: Path, along: [Route]) {
  require are_routes_of(plan, paths, routes) and not paths.has(next)
  require are_routes_along(plan, next, along)
  claim are_routes_of(plan, paths + [next], routes + along)

  prove every id: PieceId {
    along.count(route => route.path.start == id) == if next.start == id { along.size } else { 0 }
  }
}

// An overlap that doesn't clash with a path makes a route with it.
proof fn overlap_fits(plan: Plan, overlap: Overlap, route: Route) {
  require has_sound_overlaps(plan) and plan.overlaps.has(overlap)
  require overlap.signal == route.path.destination and not clashes_with(plan, overlap, route.path)
  require route.overlap == overlap.passes
    and are_overlap_settings(overlap.passes, route.overlap_switches)
  require is_consistent(route.switches + route.flank.switches)
  require every setting in route.switches + route.flank.switches {
    needs_setting(plan, route.path, setting)
  }

  claim is_overlap_at(plan, route.path.destination, route.overlap)
  claim is_consistent(settings_of(route))
}
