// A route is a path, together with every switch that has to be set before a train may take it.
import ./flank { Flank }
import ./plan { Plan, Setting }
import ./tracing { Pass, Path }

pub data Route {
  path: Path,
  switches: List<Setting>,  // those that the train runs over, in order
  flank: Flank,
}

// Returns all that the route asks of the switches, both on its path and beside it.
pub fn Route.settings(self) -> List<Setting> { @switches + @flank.switches }

// A switch has to be set whether the train comes from its tip or from a leg.
fn setting_for(pass: Pass) -> Setting? {
  position = try (pass.entry.position() else pass.exit.position())
  Setting { switch: pass.piece, position }
}

fn route_along(plan: Plan, path: Path) -> Route {
  Route {
    path,
    switches: path.passes.filter_map(pass => setting_for(pass)),
    flank: flank.protect(plan, path),
  }
}

pub fn all_routes(plan: Plan) -> List<Route> {
  tracing.all_paths(plan).map(path => route_along(plan, path))
}
