// A route is a path and an overlap, together with every switch that has to be set before a train
// may take it.
import ./flank { Flank, protects }
import ./plan { Overlap, Pass, PieceId, Plan, Position, Setting, is_consistent, is_kind }
import ./tracing { Path, has_too_many_routes, is_path, is_signal }

pub data Route {
  path: Path,
  switches: List<Setting>,  // those that the train runs over, in order
  flank: Flank,
  overlap: List<Pass> = [],  // held clear beyond its last signal
  // those that an overrunning train meets at the tip, in order
  overlap_switches: List<Setting> = [],
}

// Returns all that the route asks of the switches: on its path, beside it and beyond it.
pub fn Route.settings(self) -> List<Setting> { @switches + @flank.switches + @overlap_switches }

// A switch has to be set whether the train comes from its tip or from a leg.
fn setting_for(pass: Pass) -> Setting? {
  position = try (pass.entry.position() else pass.exit.position())
  Setting { switch: pass.piece, position }
}

// A switch that's met from a leg is held clear, but not set.
fn overlap_settings(overlap: Overlap) -> List<Setting> {
  overlap.passes.filter(pass => pass.entry == :tip).filter_map(pass => setting_for(pass))
}

// Wherever the train uses a leg of a switch, the route sets the switch to that leg.
pub spec fn sets_its_path(route: Route) -> Bool {
  every pass in route.path.passes {
    every position: Position {
      if pass.entry == position.leg or pass.exit == position.leg {
        route.switches.has(Setting { switch: pass.piece, position })
      }
    }
  }
}

// The route's own settings are one for each switch that the train runs over, in order.
pub spec fn sets_only_its_path(plan: Plan, route: Route) -> Bool {
  over_switches = route.path.passes.filter(pass => is_kind(plan, pass.piece, :switch))
  route.switches.size == over_switches.size and every i, setting in route.switches {
    pass = over_switches[i]
    setting.switch == pass.piece
      and (pass.entry == setting.position.leg or pass.exit == setting.position.leg)
  }
}

// The overlap's settings are one for each switch that's met at the tip, in order, and each is the
// leg that the overlap takes.
pub spec fn sets_its_overlap(route: Route) -> Bool {
  at_tips = route.overlap.filter(pass => pass.entry == :tip)
  route.overlap_switches.size == at_tips.size and every i, setting in route.overlap_switches {
    setting.switch == at_tips[i].piece and setting.position.leg == at_tips[i].exit
  }
}

// The passes are one of the signal's overlaps. Only if it has none are there no passes.
pub spec fn is_overlap_at(plan: Plan, signal: PieceId, passes: [Pass]) -> Bool {
  (any overlap in plan.overlaps { overlap.signal == signal and overlap.passes == passes })
    or (passes.size == 0 and every overlap in plan.overlaps { overlap.signal != signal })
}

// The route leads from a signal to the next, and has the right settings on its path, beside it and
// on its overlap.
pub spec fn is_route(plan: Plan, route: Route) -> Bool {
  is_signal(plan, route.path.start)
    and is_path(plan, route.path)
    and sets_its_path(route)
    and sets_only_its_path(plan, route)
    and protects(plan, route.path, route.flank)
    and is_overlap_at(plan, route.path.destination, route.overlap)
    and sets_its_overlap(route)
    and is_consistent(route.switches + route.flank.switches)
}

// There's a route for every way from a signal to the next with each overlap there, and only one.
pub spec fn are_all_routes(plan: Plan, routes: [Route]) -> Bool {
  (every route in routes { is_route(plan, route) })
    and routes.all_distinct(route => (route.path, route.overlap))
    and every path: Path {
      every overlap: List<Pass> {
        if is_signal(plan, path.start)
            and is_path(plan, path)
            and is_overlap_at(plan, path.destination, overlap) {
          routes.any(route => route.path == path and route.overlap == overlap)
        }
      }
    }
}

// Returns the route as it is without an overlap.
fn route_along(plan: Plan, path: Path) -> Route {
  proved require is_signal(plan, path.start) and is_path(plan, path)
  claim result.path == path and sets_its_path(result) and sets_only_its_path(plan, result)
  claim protects(plan, path, result.flank)
  claim is_consistent(result.switches + result.flank.switches)

  Route {
    path,
    switches: path.passes.filter_map(pass => setting_for(pass)),
    flank: flank.protect(plan, path),
  }
}

// Returns a route for each overlap at the path's last signal, in the order of their lines.
fn routes_along(plan: Plan, path: Path) -> List<Route> {
  proved require is_signal(plan, path.start) and is_path(plan, path)

  route = route_along(plan, path)
  overlaps = plan.overlaps.filter(overlap => overlap.signal == path.destination)
  if overlaps.is_empty() { return [route] }
  overlaps.map(overlap => {
    Route { ..route, overlap: overlap.passes, overlap_switches: overlap_settings(overlap) }
  })
}

pub fn all_routes(plan: Plan) -> List<Route> {
  claim fails == any id: PieceId { has_too_many_routes(plan, id) }
  claim if succeeds { are_all_routes(plan, result) }
  claim if succeeds {
    every id: PieceId { result.count(route => route.path.start == id) <= 256 }
  }

  tracing.all_paths(plan).flat_map(path => routes_along(plan, path))
}
