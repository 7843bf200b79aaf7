// A route is a path, together with every switch that has to be set before a train may take it.
import ./flank { Flank, protects }
import ./plan { Pass, PieceId, Plan, Position, Setting, is_consistent, is_kind }
import ./tracing { Path, has_too_many_paths, is_path, is_signal }

pub data Route {
  path: Path,
  switches: List<Setting>,  // those that the train runs over, in order
  flank: Flank,
}

// Returns all that the route asks of the switches, both on its path and beside it.
pub fn Route.settings(self) -> List<Setting> { @switches + @flank.switches }

// A switch has to be set whether the train comes from its tip or from a leg.
fn setting_for(pass: Pass) -> Setting? {
  position = try (pass.entry.position() else pass.exit.position())
  Setting { switch: pass.piece, position }
}

// Wherever the train uses a leg of a switch, the route sets the switch to that leg.
pub spec fn sets_its_path(route: Route) -> Bool {
  every pass in route.path.passes {
    every position: Position {
      if pass.entry == position.leg or pass.exit == position.leg {
        route.switches.has(Setting { switch: pass.piece, position })
      }
    }
  }
}

// The route's own settings are one for each switch that the train runs over, in order.
pub spec fn sets_only_its_path(plan: Plan, route: Route) -> Bool {
  over_switches = route.path.passes.filter(pass => is_kind(plan, pass.piece, :switch))
  route.switches.size == over_switches.size and every i, setting in route.switches {
    pass = over_switches[i]
    setting.switch == pass.piece
      and (pass.entry == setting.position.leg or pass.exit == setting.position.leg)
  }
}

// The route leads from a signal to the next, and has the right settings on its path and beside it.
pub spec fn is_route(plan: Plan, route: Route) -> Bool {
  is_signal(plan, route.path.start)
    and is_path(plan, route.path)
    and sets_its_path(route)
    and sets_only_its_path(plan, route)
    and protects(plan, route.path, route.flank)
    and is_consistent(route.switches + route.flank.switches)
}

// There's a route for every way from a signal to the next, and only one.
pub spec fn are_all_routes(plan: Plan, routes: [Route]) -> Bool {
  (every route in routes { is_route(plan, route) })
    and routes.all_distinct(route => route.path)
    and every path: Path {
      if is_signal(plan, path.start) and is_path(plan, path) {
        routes.any(route => route.path == path)
      }
    }
}

fn route_along(plan: Plan, path: Path) -> Route {
  proved require is_signal(plan, path.start) and is_path(plan, path)
  claim result.path == path and is_route(plan, result)

  Route {
    path,
    switches: path.passes.filter_map(pass => setting_for(pass)),
    flank: flank.protect(plan, path),
  }
}

pub fn all_routes(plan: Plan) -> List<Route> {
  claim fails == any id: PieceId { has_too_many_paths(plan, id) }
  claim if succeeds { are_all_routes(plan, result) }
  claim if succeeds {
    every id: PieceId { result.count(route => route.path.start == id) <= 256 }
  }

  paths = tracing.all_paths(plan)
  routes = paths.map(path => route_along(plan, path))
  prove every id: PieceId {
    routes.count(route => route.path.start == id) == paths.count(path => path.start == id)
  } by {
    same_starts(routes, paths, id)
  }

  routes
}

// As many routes as paths begin at a signal.
proof fn same_starts(routes: [Route], paths: [Path], id: PieceId) {
  require routes.size == paths.size and every i, route in routes { route.path == paths[i] }
  claim routes.count(route => route.path.start == id) == paths.count(path => path.start == id)

  if routes.size > 0 { same_starts(routes[1..], paths[1..], id) }
}
