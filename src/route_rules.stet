// What a route has to be. This is only for the claims, and calls none of the code that builds one.
part of routes

// All that the route asks of the switches. The claims use this and not `Route.settings`, so that a
// slip there is caught.
pub spec fn settings_of(route: Route) -> [Setting] {
  route.switches + route.flank.switches + route.overlap_switches
}

// Wherever the train uses a leg of a switch, the route sets the switch to that leg.
pub spec fn sets_its_path(route: Route) -> Bool {
  every pass in route.path.passes {
    every position: Position {
      if pass.entry == position.leg or pass.exit == position.leg {
        route.switches.has(Setting { switch: pass.piece, position })
      }
    }
  }
}

// The route's own settings are one for each switch that the train runs over, in order.
pub spec fn sets_only_its_path(plan: Plan, route: Route) -> Bool {
  over_switches = route.path.passes.filter(pass => is_kind(plan, pass.piece, :switch))
  route.switches.size == over_switches.size and every i, setting in route.switches {
    pass = over_switches[i]
    setting.switch == pass.piece
      and (pass.entry == setting.position.leg or pass.exit == setting.position.leg)
  }
}

// The overlap's settings are one for each switch that's met at the tip, in order, and each is the
// leg that the overlap takes.
pub spec fn are_overlap_settings(overlap: [Pass], settings: [Setting]) -> Bool {
  at_tips = overlap.filter(pass => pass.entry == :tip)
  settings.size == at_tips.size and every i, setting in settings {
    setting.switch == at_tips[i].piece and setting.position.leg == at_tips[i].exit
  }
}

// The passes are one of the signal's overlaps. Only if it has none are there no passes.
pub spec fn is_overlap_at(plan: Plan, signal: PieceId, passes: [Pass]) -> Bool {
  (any overlap in plan.overlaps { overlap.signal == signal and overlap.passes == passes })
    or (passes.size == 0 and every overlap in plan.overlaps { overlap.signal != signal })
}

// The route's commands are just those that throw the switches that it sets.
pub spec fn has_its_commands(plan: Plan, route: Route) -> Bool {
  every command: Command {
    route.commands.has(command) == any setting in settings_of(route) {
      address_of(plan, setting.switch) == command.address and setting.position == command.position
    }
  }
}

// The route doesn't set this switch, but sets one with the same address to this position.
spec fn moves_along(plan: Plan, settings: [Setting], moved: Setting) -> Bool {
  address_of(plan, moved.switch) is not none
    and (every setting in settings { setting.switch != moved.switch })
    and any setting in settings {
      address_of(plan, setting.switch) == address_of(plan, moved.switch)
        and setting.position == moved.position
    }
}

// Just the switches that move along are listed, each once, in the order of their declarations.
spec fn are_moved_along(plan: Plan, settings: [Setting], listed: [Setting]) -> Bool {
  (every moved in listed { moves_along(plan, settings, moved) })
    and (every moved: Setting {
      if moves_along(plan, settings, moved) { listed.any(each => each.switch == moved.switch) }
    })
    and every i in 1..listed.size { Int(listed[i - 1].switch) < Int(listed[i].switch) }
}

// The route leads from a signal to the next, and has the right settings on its path, beside it and
// on its overlap.
pub spec fn is_route(plan: Plan, route: Route) -> Bool {
  is_kind(plan, route.path.start, :signal)
    and is_path(plan, route.path)
    and sets_its_path(route)
    and sets_only_its_path(plan, route)
    and protects(plan, route.path, route.flank)
    and is_overlap_at(plan, route.path.destination, route.overlap)
    and are_overlap_settings(route.overlap, route.overlap_switches)
    and is_consistent(settings_of(route))
    and has_its_commands(plan, route)
    and are_moved_along(plan, settings_of(route), route.also_moves)
}

// There's a route for every way from a signal to the next with each overlap there, and only one.
pub spec fn are_all_routes(plan: Plan, routes: [Route]) -> Bool {
  (every route in routes { is_route(plan, route) })
    and routes.all_distinct(route => (route.path, route.overlap))
    and every path: Path {
      every overlap: List<Pass> {
        if is_kind(plan, path.start, :signal)
            and is_path(plan, path)
            and is_overlap_at(plan, path.destination, overlap) {
          routes.any(route => route.path == path and route.overlap == overlap)
        }
      }
    }
}

// The path has one route for each overlap at its last signal.
pub spec fn are_routes_along(plan: Plan, path: Path, routes: [Route]) -> Bool {
  routes.size == routes_per_path(plan, path)
    and (every route in routes { route.path == path and is_route(plan, route) })
    and routes.all_distinct(route => route.overlap)
    and every overlap: List<Pass> {
      if is_overlap_at(plan, path.destination, overlap) {
        routes.any(route => route.overlap == overlap)
      }
    }
}

// The same is true of each of the paths, and there are no other routes.
pub spec fn are_routes_of(plan: Plan, paths: [Path], routes: [Route]) -> Bool {
  (every route in routes { paths.has(route.path) and is_route(plan, route) })
    and routes.all_distinct(route => (route.path, route.overlap))
    and routes.size >= paths.size
    and (every path in paths {
      every overlap: List<Pass> {
        if is_overlap_at(plan, path.destination, overlap) {
          routes.any(route => route.path == path and route.overlap == overlap)
        }
      }
    })
    and every id: PieceId {
      routes.count(route => route.path.start == id)
        == count_of_routes(plan, paths.filter(path => path.start == id))
    }
}

// A route along the path runs over this leg of the switch, or turns the switch away from the other.
pub spec fn needs_setting(plan: Plan, path: Path, setting: Setting) -> Bool {
  leg = End { piece: setting.switch, side: setting.position.leg }
  other = End { piece: setting.switch, side: if leg.side == :branch { :straight } else { :branch } }
  (any pass in path.passes {
    pass.piece == leg.piece and (pass.entry == leg.side or pass.exit == leg.side)
  }) or (rolls_in(plan, path, other) and not rolls_in(plan, path, leg))
}

// The overlap meets a switch at its tip, and takes the leg that a route along the path rules out.
pub spec fn clashes_with(plan: Plan, overlap: Overlap, path: Path) -> Bool {
  path.destination == overlap.signal and any pass in overlap.passes {
    other: Position = if pass.exit == :branch { :straight } else { :branch }
    pass.entry == :tip
      and needs_setting(plan, path, Setting { switch: pass.piece, position: other })
  }
}

// A train that overruns the route's last signal, and goes where the route's settings send it, stays
// on the overlap for as far as that reaches. Any other switch may lie either way.
pub proof fn overrun_stays_on_overlap(plan: Plan, route: Route, overrun: [Pass], count: Int) {
  require has_sound_overlaps(plan) and is_route(plan, route)
  require is_run(plan, route.path.destination, overrun)
  require every pass in overrun {
    every setting in route.overlap_switches {
      if setting.switch == pass.piece and pass.entry == :tip { pass.exit == setting.position.leg }
    }
  }

  require 0 <= count < overrun.size and count < route.overlap.size
  claim overrun[count] == route.overlap[count]
  decreases count

  if count > 0 { overrun_stays_on_overlap(plan, route, overrun, count - 1) }
}
