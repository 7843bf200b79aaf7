// Why each path gives a route for each of its overlaps, and no more.
part of routes

spec fn are_routes_along(plan: Plan, path: Path, routes: [Route]) -> Bool {
  routes.size == routes_per_path(plan, path)
    and (every route in routes { route.path == path and is_route(plan, route) })
    and routes.all_distinct(route => route.overlap)
    and every overlap: List<Pass> {
      if is_overlap_at(plan, path.destination, overlap) {
        routes.any(route => route.overlap == overlap)
      }
    }
}

spec fn are_routes_of(plan: Plan, paths: [Path], routes: [Route]) -> Bool {
  (every route in routes { paths.has(route.path) and is_route(plan, route) })
    and routes.all_distinct(route => (route.path, route.overlap))
    and routes.size >= paths.size
    and (every path in paths {
      every overlap: List<Pass> {
        if is_overlap_at(plan, path.destination, overlap) {
          routes.any(route => route.path == path and route.overlap == overlap)
        }
      }
    })
    and every id: PieceId {
      routes.count(route => route.path.start == id)
        == count_of_routes(plan, paths.filter(path => path.start == id))
    }
}

proof fn one_more_path(plan: Plan, paths: [Path], routes: [Route], next: Path, along: [Route]) {
  require are_routes_of(plan, paths, routes) and not paths.has(next)
  require are_routes_along(plan, next, along)
  claim are_routes_of(plan, paths + [next], routes + along)

  prove every id: PieceId {
    along.count(route => route.path.start == id) == if next.start == id { along.size } else { 0 }
  }
}

// `needed` has each signal that has an overlap, with what the paths to it need of the switches.
spec fn are_needed(plan: Plan, paths: [Path], needed: Set<(PieceId, Setting)>) -> Bool {
  every signal: PieceId {
    every setting: Setting {
      needed.has((signal, setting))
        == ((any overlap in plan.overlaps { overlap.signal == signal }) and any path in paths {
          path.destination == signal and needs_setting(plan, path, setting)
        })
    }
  }
}

proof fn clashes_by_a_setting(
  plan: Plan,
  paths: [Path],
  needed: Set<(PieceId, Setting)>,
  overlap: Overlap,
  settings: [Setting],
) {
  require are_needed(plan, paths, needed) and plan.overlaps.has(overlap)
  require are_overlap_settings(overlap.passes, settings)
  claim (any setting in settings { needed.has((overlap.signal, setting.opposite())) })
    == any path in paths { clashes_with(plan, overlap, path) }
}

// An overlap that doesn't clash with a path makes a route with it.
proof fn overlap_fits(plan: Plan, overlap: Overlap, route: Route) {
  require has_sound_overlaps(plan) and plan.overlaps.has(overlap)
  require overlap.signal == route.path.destination and not clashes_with(plan, overlap, route.path)
  require route.overlap == overlap.passes
    and are_overlap_settings(overlap.passes, route.overlap_switches)
  require is_consistent(route.switches + route.flank.switches)
  require every setting in route.switches + route.flank.switches {
    needs_setting(plan, route.path, setting)
  }

  claim is_overlap_at(plan, route.path.destination, route.overlap)
  claim is_consistent(settings_of(route))
}

spec fn sends(plan: Plan, settings: [Setting], address: Address, position: Position) -> Bool {
  any setting in settings {
    address_of(plan, setting.switch) == address and setting.position == position
  }
}

spec fn has_address_clash_along(plan: Plan, path: Path) -> Bool {
  any route: Route {
    route.path == path and is_route(plan, route) and undoes_itself(plan, route)
  }
}

proof fn sets_what_its_path_needs(plan: Plan, route: Route) {
  require is_route(plan, route)
  claim every setting: Setting {
    (route.switches.has(setting) or route.flank.switches.has(setting))
      == needs_setting(plan, route.path, setting)
  }
}

// A path and an overlap decide a route's settings, apart from their order.
proof fn undo_alike(plan: Plan, first: Route, second: Route) {
  require is_route(plan, first) and is_route(plan, second)
  require first.path == second.path and first.overlap == second.overlap
  claim undoes_itself(plan, first) == undoes_itself(plan, second)

  sets_what_its_path_needs(plan, first)
  sets_what_its_path_needs(plan, second)
  prove first.overlap_switches == second.overlap_switches
  prove every setting: Setting {
    settings_of(first).has(setting) == settings_of(second).has(setting)
  }
}

proof fn address_clash_is_listed(plan: Plan, path: Path, routes: [Route]) {
  require are_routes_along(plan, path, routes)
  claim has_address_clash_along(plan, path) == any route in routes { undoes_itself(plan, route) }

  prove every route: Route {
    every listed in routes {
      if route.path == path and is_route(plan, route) and listed.overlap == route.overlap {
        undoes_itself(plan, route) == undoes_itself(plan, listed)
      }
    }
  } by {
    if route.path == path and is_route(plan, route) and listed.overlap == route.overlap {
      undo_alike(plan, route, listed)
    }
  }
}
