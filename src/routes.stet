// A route is a path, together with every switch that has to be set before a train may take it.
import ./flank { Flank }
import ./plan { Plan, Position, Setting, is_consistent, is_kind }
import ./tracing { Pass, Path, is_path, is_signal }

pub data Route {
  path: Path,
  switches: List<Setting>,  // those that the train runs over, in order
  flank: Flank,
}

// Returns all that the route asks of the switches, both on its path and beside it.
pub fn Route.settings(self) -> List<Setting> { @switches + @flank.switches }

// A switch has to be set whether the train comes from its tip or from a leg.
fn setting_for(pass: Pass) -> Setting? {
  position = try (pass.entry.position() else pass.exit.position())
  Setting { switch: pass.piece, position }
}

// Wherever the train uses a leg of a switch, the route sets the switch to that leg.
pub spec fn sets_its_path(route: Route) -> Bool {
  every pass in route.path.passes {
    every position: Position {
      if pass.entry == position.leg or pass.exit == position.leg {
        route.switches.has(Setting { switch: pass.piece, position })
      }
    }
  }
}

// The route's own settings are one for each switch that the train runs over, in order.
pub spec fn sets_only_its_path(plan: Plan, route: Route) -> Bool {
  over_switches = route.path.passes.filter(pass => is_kind(plan, pass.piece, :switch))
  route.switches.size == over_switches.size and every i, setting in route.switches {
    pass = over_switches[i]
    setting.switch == pass.piece
      and (pass.entry == setting.position.leg or pass.exit == setting.position.leg)
  }
}

fn route_along(plan: Plan, path: Path) -> Route {
  proved require is_path(plan, path)
  claim result.path == path and sets_its_path(result) and sets_only_its_path(plan, result)
  claim is_consistent(result.switches + result.flank.switches)

  Route {
    path,
    switches: path.passes.filter_map(pass => setting_for(pass)),
    flank: flank.protect(plan, path),
  }
}

pub fn all_routes(plan: Plan) -> List<Route> {
  claim every route in result {
    is_signal(plan, route.path.start) and is_path(plan, route.path)
  }

  claim every path: Path {
    if is_signal(plan, path.start) and is_path(plan, path) {
      result.any(route => route.path == path)
    }
  }

  // No way is listed twice.
  claim result.all_distinct(route => route.path)
  claim every route in result {
    sets_its_path(route)
      and sets_only_its_path(plan, route)
      and is_consistent(route.switches + route.flank.switches)
  }

  tracing.all_paths(plan).map(path => route_along(plan, path))
}
