// Builds the routes. A route is a path and an overlap, together with every switch that has to be
// set before a train may take it.
part route_rules, proofs/routes

import ./flank { Flank, protects }
import ./plan {
  Address, End, Overlap, Pass, PieceId, Plan, Position, Setting, address_of, is_consistent, is_kind,
}
import ./stray_cars { rolls_in }
import ./tracing { Path, count_of_routes, has_sound_overlaps, is_path, is_run, routes_per_path }

// What the control computer sends. It throws every switch that has this address.
pub data Command { address: Address, position: Position }

pub data Route {
  path: Path,
  switches: List<Setting>,  // those that the train runs over, in order
  flank: Flank,
  overlap: List<Pass> = [],              // held clear beyond its last signal
  overlap_switches: List<Setting> = [],  // those that the overlap meets at the tip, in order
  commands: List<Command> = [],          // one for each of those settings that has an address
  also_moves: List<Setting> = [],        // the other switches that those commands throw
}

// Returns all that the route asks of the switches: on its path, beside it and beyond it.
pub fn Route.settings(self) -> List<Setting> {
  claim result == settings_of(self)

  @switches + @flank.switches + @overlap_switches
}

// A switch has to be set whether the train comes from its tip or from a leg.
fn setting_for(pass: Pass) -> Setting? {
  position = try (pass.entry.position() else pass.exit.position())
  Setting { switch: pass.piece, position }
}

// A switch that's met from a leg is held clear, but not set.
pub fn overlap_settings(overlap: Overlap) -> List<Setting> {
  claim are_overlap_settings(overlap.passes, result)

  overlap.passes.filter(pass => pass.entry == :tip).map(pass => {
    setting_for(pass) else panic("a train that enters by the tip leaves by a leg")
  })
}

// Returns the route as it is without an overlap, and without what follows from the addresses.
pub fn bare_route(plan: Plan, path: Path) -> Route {
  proved require is_kind(plan, path.start, :signal) and is_path(plan, path)
  claim result.path == path and sets_its_path(result) and sets_only_its_path(plan, result)
  claim protects(plan, path, result.flank)
  claim is_consistent(result.switches + result.flank.switches)
  claim result.overlap.is_empty() and result.overlap_switches.is_empty()
  claim every setting: Setting {
    (result.switches.has(setting) or result.flank.switches.has(setting))
      == needs_setting(plan, path, setting)
  }

  Route {
    path,
    switches: path.passes.filter_map(pass => setting_for(pass)),
    flank: flank.protect(plan, path),
  }
}

// Adds what follows from the addresses: the commands, and the switches that move along.
fn with_commands_and_moves(plan: Plan, take route: Route) -> Route {
  claim result == Route { ..old route, commands: result.commands, also_moves: result.also_moves }
    and has_its_commands(plan, result)
    and are_moved_along(plan, settings_of(result), result.also_moves)

  route.commands = route.settings().filter_map(setting => {
    Command { address: try plan.address(setting.switch), position: setting.position }
  })

  route.also_moves = moved_along(plan, route)
  route
}

// Returns the switches that the route's commands throw and that it doesn't set, in the order of
// their declarations.
fn moved_along(plan: Plan, route: Route) -> List<Setting> {
  proved require has_its_commands(plan, route)
  claim are_moved_along(plan, settings_of(route), result)

  settings = route.settings()
  prove every setting in settings {
    if address_of(plan, setting.switch) is some(address) {
      route.commands.has(Command { address, position: setting.position })
    }
  }

  if route.commands.is_empty() { return [] }

  sent = Set.of(route.commands)
  own = Set.of(settings.map(setting => setting.switch))
  var moved = List<Setting>()
  for switch: PieceId, piece in plan.pieces {
    invariant every each in moved {
      Int(each.switch) < Int(switch) and moves_along(plan, settings, each)
    }

    invariant every other: Setting {
      if Int(other.switch) < Int(switch) and moves_along(plan, settings, other) {
        moved.any(each => each.switch == other.switch)
      }
    }

    if piece.kind == :switch
        and plan.address(switch) is some(address)
        and Position.all.first_where(each => sent.has(Command { address, position: each }))
          is some(position)
        and not own.has(switch) {
      moved.push(Setting { switch, position })
    }
  }

  moved
}

// Returns a route for each overlap at the path's last signal, in the order of their lines.
pub fn routes_along(plan: Plan, path: Path) -> List<Route> {
  proved require is_kind(plan, path.start, :signal)
    and is_path(plan, path)
    and has_sound_overlaps(plan)
  proved require every overlap in plan.overlaps { not clashes_with(plan, overlap, path) }
  claim are_routes_along(plan, path, result)

  route = bare_route(plan, path)
  overlaps = plan.overlaps.filter(overlap => overlap.signal == path.destination)
  if overlaps.is_empty() { return [with_commands_and_moves(plan, route)] }
  routes = overlaps.map(overlap => {
    with_commands_and_moves(plan, Route {
      ..route,
      overlap: overlap.passes,
      overlap_switches: overlap_settings(overlap),
    })
  })

  prove routes.size == routes_per_path(plan, path)
  prove every i, each in routes {
    each.path == path and each.overlap == overlaps[i].passes and is_route(plan, each)
  } by {
    prove plan.overlaps.has(overlaps[i]) and overlaps[i].signal == path.destination
    overlap_fits(plan, overlaps[i], each)
  }

  prove overlaps.all_distinct(overlap => (overlap.signal, overlap.passes))
  prove routes.all_distinct(each => each.overlap)
  routes
}

// Returns the routes along each of the paths in turn.
pub fn build(plan: Plan, paths: [Path]) -> List<Route> {
  proved require every path in paths { is_kind(plan, path.start, :signal) and is_path(plan, path) }
  proved require paths.all_distinct(path => path) and has_sound_overlaps(plan)
  proved require every path in paths {
    every overlap in plan.overlaps { not clashes_with(plan, overlap, path) }
  }

  claim are_routes_of(plan, paths, result)

  var routes = List<Route>()
  for at, path in paths {
    // The routes so far are just those of the paths so far.
    invariant are_routes_of(plan, paths[..at], routes)

    along = routes_along(plan, path)
    proof one_more_path(plan, paths[..at], routes, path, along)
    routes.append(along)
  }

  routes
}
