// Why each path gives a route for each of its overlaps, and no more.
part of routes

pub spec fn are_routes_along(plan: Plan, path: Path, routes: [Route]) -> Bool {
  routes.size == routes_per_path(plan, path)
    and (every route in routes { route.path == path and is_route(plan, route) })
    and routes.all_distinct(route => route.overlap)
    and every overlap: List<Pass> {
      if is_overlap_at(plan, path.destination, overlap) {
        routes.any(route => route.overlap == overlap)
      }
    }
}

spec fn are_routes_of(plan: Plan, paths: [Path], routes: [Route]) -> Bool {
  (every route in routes { paths.has(route.path) and is_route(plan, route) })
    and routes.all_distinct(route => (route.path, route.overlap))
    and routes.size >= paths.size
    and (every path in paths {
      every overlap: List<Pass> {
        if is_overlap_at(plan, path.destination, overlap) {
          routes.any(route => route.path == path and route.overlap == overlap)
        }
      }
    })
    and every id: PieceId {
      routes.count(route => route.path.start == id)
        == count_of_routes(plan, paths.filter(path => path.start == id))
    }
}

proof fn one_more_path(plan: Plan, paths: [Path], routes: [Route], next: Path, along: [Route]) {
  require are_routes_of(plan, paths, routes) and not paths.has(next)
  require are_routes_along(plan, next, along)
  claim are_routes_of(plan, paths + [next], routes + along)

  prove every id: PieceId {
    along.count(route => route.path.start == id) == if next.start == id { along.size } else { 0 }
  }
}

// An overlap that doesn't clash with a path makes a route with it.
proof fn overlap_fits(plan: Plan, overlap: Overlap, route: Route) {
  require has_sound_overlaps(plan) and plan.overlaps.has(overlap)
  require overlap.signal == route.path.destination and not clashes_with(plan, overlap, route.path)
  require route.overlap == overlap.passes
    and are_overlap_settings(overlap.passes, route.overlap_switches)
  require is_consistent(route.switches + route.flank.switches)
  require every setting in route.switches + route.flank.switches {
    needs_setting(plan, route.path, setting)
  }

  claim is_overlap_at(plan, route.path.destination, route.overlap)
  claim is_consistent(settings_of(route))
}
