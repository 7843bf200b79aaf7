// A route is a path and an overlap, together with every switch that has to be set before a train
// may take it.
part proofs/routes

import ./flank { Flank, protects }
import ./plan {
  Address, End, Overlap, Pass, PieceId, Plan, Position, Setting, address_of, is_consistent, is_kind,
}
import ./stray_cars { rolls_in }
import ./tracing {
  Path, count_of_routes, has_sound_overlaps, is_path, is_run, is_signal, routes_per_path,
}

// What the control computer sends. It throws every switch that has this address.
pub data Command { address: Address, position: Position }

pub data Route {
  path: Path,
  switches: List<Setting>,  // those that the train runs over, in order
  flank: Flank,
  overlap: List<Pass> = [],              // held clear beyond its last signal
  overlap_switches: List<Setting> = [],  // those that the overlap meets at the tip, in order
  commands: List<Command> = [],          // one for each of those settings that has an address
  also_moves: List<Setting> = [],        // the other switches that those commands throw
}

// Returns all that the route asks of the switches: on its path, beside it and beyond it.
pub fn Route.settings(self) -> List<Setting> {
  claim result == settings_of(self)

  @switches + @flank.switches + @overlap_switches
}

// The same for the claims, which don't call `Route.settings`, so that a slip there is caught.
pub spec fn settings_of(route: Route) -> [Setting] {
  route.switches + route.flank.switches + route.overlap_switches
}

// A switch has to be set whether the train comes from its tip or from a leg.
fn setting_for(pass: Pass) -> Setting? {
  position = try (pass.entry.position() else pass.exit.position())
  Setting { switch: pass.piece, position }
}

// A switch that's met from a leg is held clear, but not set.
pub fn overlap_settings(overlap: Overlap) -> List<Setting> {
  claim are_overlap_settings(overlap.passes, result)

  overlap.passes.filter(pass => pass.entry == :tip).map(pass => {
    setting_for(pass) else panic("a train that enters by the tip leaves by a leg")
  })
}

// Adds what follows from the addresses: the commands, and the switches that move along.
fn with_commands_and_moves(plan: Plan, take route: Route) -> Route {
  claim result == Route { ..old route, commands: result.commands, also_moves: result.also_moves }
    and has_its_commands(plan, result)
    and are_moved_along(plan, settings_of(result), result.also_moves)

  route.commands = route.settings().filter_map(setting => {
    Command { address: try plan.address(setting.switch), position: setting.position }
  })

  route.also_moves = moved_along(plan, route)
  route
}

// Returns the switches that the route's commands throw and that it doesn't set, in the order of
// their declarations.
fn moved_along(plan: Plan, route: Route) -> List<Setting> {
  proved require has_its_commands(plan, route)
  claim are_moved_along(plan, settings_of(route), result)

  settings = route.settings()
  prove every setting in settings {
    if address_of(plan, setting.switch) is some(address) {
      route.commands.has(Command { address, position: setting.position })
    }
  }

  if route.commands.is_empty() { return [] }

  sent = Set.of(route.commands)
  own = Set.of(settings.map(setting => setting.switch))
  var moved = List<Setting>()
  for switch: PieceId, piece in plan.pieces {
    invariant every each in moved {
      Int(each.switch) < Int(switch) and moves_along(plan, settings, each)
    }

    invariant every other: Setting {
      if Int(other.switch) < Int(switch) and moves_along(plan, settings, other) {
        moved.any(each => each.switch == other.switch)
      }
    }

    if piece.kind == :switch
        and plan.address(switch) is some(address)
        and Position.all.first_where(each => sent.has(Command { address, position: each }))
          is some(position)
        and not own.has(switch) {
      moved.push(Setting { switch, position })
    }
  }

  moved
}

// Wherever the train uses a leg of a switch, the route sets the switch to that leg.
pub spec fn sets_its_path(route: Route) -> Bool {
  every pass in route.path.passes {
    every position: Position {
      if pass.entry == position.leg or pass.exit == position.leg {
        route.switches.has(Setting { switch: pass.piece, position })
      }
    }
  }
}

// The route's own settings are one for each switch that the train runs over, in order.
pub spec fn sets_only_its_path(plan: Plan, route: Route) -> Bool {
  over_switches = route.path.passes.filter(pass => is_kind(plan, pass.piece, :switch))
  route.switches.size == over_switches.size and every i, setting in route.switches {
    pass = over_switches[i]
    setting.switch == pass.piece
      and (pass.entry == setting.position.leg or pass.exit == setting.position.leg)
  }
}

// The overlap's settings are one for each switch that's met at the tip, in order, and each is the
// leg that the overlap takes.
pub spec fn are_overlap_settings(overlap: [Pass], settings: [Setting]) -> Bool {
  at_tips = overlap.filter(pass => pass.entry == :tip)
  settings.size == at_tips.size and every i, setting in settings {
    setting.switch == at_tips[i].piece and setting.position.leg == at_tips[i].exit
  }
}

// The passes are one of the signal's overlaps. Only if it has none are there no passes.
pub spec fn is_overlap_at(plan: Plan, signal: PieceId, passes: [Pass]) -> Bool {
  (any overlap in plan.overlaps { overlap.signal == signal and overlap.passes == passes })
    or (passes.size == 0 and every overlap in plan.overlaps { overlap.signal != signal })
}

// The route's commands are just those that throw the switches that it sets.
pub spec fn has_its_commands(plan: Plan, route: Route) -> Bool {
  every command: Command {
    route.commands.has(command) == any setting in settings_of(route) {
      address_of(plan, setting.switch) == command.address and setting.position == command.position
    }
  }
}

// The route doesn't set this switch, but sets one with the same address to this position.
spec fn moves_along(plan: Plan, settings: [Setting], moved: Setting) -> Bool {
  address_of(plan, moved.switch) is not none
    and (every setting in settings { setting.switch != moved.switch })
    and any setting in settings {
      address_of(plan, setting.switch) == address_of(plan, moved.switch)
        and setting.position == moved.position
    }
}

// Just the switches that move along are listed, each once, in the order of their declarations.
spec fn are_moved_along(plan: Plan, settings: [Setting], listed: [Setting]) -> Bool {
  (every moved in listed { moves_along(plan, settings, moved) })
    and (every moved: Setting {
      if moves_along(plan, settings, moved) { listed.any(each => each.switch == moved.switch) }
    })
    and every i in 1..listed.size { Int(listed[i - 1].switch) < Int(listed[i].switch) }
}

// The route leads from a signal to the next, and has the right settings on its path, beside it and
// on its overlap.
pub spec fn is_route(plan: Plan, route: Route) -> Bool {
  is_signal(plan, route.path.start)
    and is_path(plan, route.path)
    and sets_its_path(route)
    and sets_only_its_path(plan, route)
    and protects(plan, route.path, route.flank)
    and is_overlap_at(plan, route.path.destination, route.overlap)
    and are_overlap_settings(route.overlap, route.overlap_switches)
    and is_consistent(settings_of(route))
    and has_its_commands(plan, route)
    and are_moved_along(plan, settings_of(route), route.also_moves)
}

// There's a route for every way from a signal to the next with each overlap there, and only one.
pub spec fn are_all_routes(plan: Plan, routes: [Route]) -> Bool {
  (every route in routes { is_route(plan, route) })
    and routes.all_distinct(route => (route.path, route.overlap))
    and every path: Path {
      every overlap: List<Pass> {
        if is_signal(plan, path.start)
            and is_path(plan, path)
            and is_overlap_at(plan, path.destination, overlap) {
          routes.any(route => route.path == path and route.overlap == overlap)
        }
      }
    }
}

// A route along the path runs over this leg of the switch, or turns the switch away from the other.
pub spec fn needs_setting(plan: Plan, path: Path, setting: Setting) -> Bool {
  leg = End { piece: setting.switch, side: setting.position.leg }
  other = End { piece: setting.switch, side: if leg.side == :branch { :straight } else { :branch } }
  (any pass in path.passes {
    pass.piece == leg.piece and (pass.entry == leg.side or pass.exit == leg.side)
  }) or (rolls_in(plan, path, other) and not rolls_in(plan, path, leg))
}

// The overlap meets a switch at its tip, and takes the leg that a route along the path rules out.
pub spec fn clashes_with(plan: Plan, overlap: Overlap, path: Path) -> Bool {
  path.destination == overlap.signal and any pass in overlap.passes {
    other: Position = if pass.exit == :branch { :straight } else { :branch }
    pass.entry == :tip
      and needs_setting(plan, path, Setting { switch: pass.piece, position: other })
  }
}

// Returns the route as it is without an overlap, and without what follows from the addresses.
pub fn bare_route(plan: Plan, path: Path) -> Route {
  proved require is_signal(plan, path.start) and is_path(plan, path)
  claim result.path == path and sets_its_path(result) and sets_only_its_path(plan, result)
  claim protects(plan, path, result.flank)
  claim is_consistent(result.switches + result.flank.switches)
  claim result.overlap.is_empty() and result.overlap_switches.is_empty()
  claim every setting: Setting {
    (result.switches.has(setting) or result.flank.switches.has(setting))
      == needs_setting(plan, path, setting)
  }

  Route {
    path,
    switches: path.passes.filter_map(pass => setting_for(pass)),
    flank: flank.protect(plan, path),
  }
}

// Returns a route for each overlap at the path's last signal, in the order of their lines.
pub fn routes_along(plan: Plan, path: Path) -> List<Route> {
  proved require is_signal(plan, path.start) and is_path(plan, path) and has_sound_overlaps(plan)
  proved require every overlap in plan.overlaps { not clashes_with(plan, overlap, path) }
  claim are_routes_along(plan, path, result)

  route = bare_route(plan, path)
  overlaps = plan.overlaps.filter(overlap => overlap.signal == path.destination)
  if overlaps.is_empty() { return [with_commands_and_moves(plan, route)] }
  routes = overlaps.map(overlap => {
    with_commands_and_moves(plan, Route {
      ..route,
      overlap: overlap.passes,
      overlap_switches: overlap_settings(overlap),
    })
  })

  prove routes.size == routes_per_path(plan, path)
  prove every i, each in routes {
    each.path == path and each.overlap == overlaps[i].passes and is_route(plan, each)
  } by {
    prove plan.overlaps.has(overlaps[i]) and overlaps[i].signal == path.destination
    overlap_fits(plan, overlaps[i], each)
  }

  prove overlaps.all_distinct(overlap => (overlap.signal, overlap.passes))
  prove routes.all_distinct(each => each.overlap)
  routes
}

// Returns the routes along each of the paths in turn.
pub fn build(plan: Plan, paths: [Path]) -> List<Route> {
  proved require every path in paths { is_signal(plan, path.start) and is_path(plan, path) }
  proved require paths.all_distinct(path => path) and has_sound_overlaps(plan)
  proved require every path in paths {
    every overlap in plan.overlaps { not clashes_with(plan, overlap, path) }
  }

  claim are_routes_of(plan, paths, result)

  var routes = List<Route>()
  for at, path in paths {
    invariant are_routes_of(plan, paths[..at], routes)

    along = routes_along(plan, path)
    proof one_more_path(plan, paths[..at], routes, path, along)
    routes.append(along)
  }

  routes
}

// A train that overruns the route's last signal, and goes where the route's settings send it, stays
// on the overlap for as far as that reaches. Any other switch may lie either way.
pub proof fn overrun_stays_on_overlap(plan: Plan, route: Route, overrun: [Pass], count: Int) {
  require has_sound_overlaps(plan) and is_route(plan, route)
  require is_run(plan, route.path.destination, overrun)
  require every pass in overrun {
    every setting in route.overlap_switches {
      if setting.switch == pass.piece and pass.entry == :tip { pass.exit == setting.position.leg }
    }
  }

  require 0 <= count < overrun.size and count < route.overlap.size
  claim overrun[count] == route.overlap[count]
  decreases count

  if count > 0 { overrun_stays_on_overlap(plan, route, overrun, count - 1) }
}
