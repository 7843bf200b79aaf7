// Why looking at the routes along a path finds every clash that any route there could have.
part of address_clashes

spec fn sends(plan: Plan, settings: [Setting], address: Address, position: Position) -> Bool {
  any setting in settings {
    address_of(plan, setting.switch) == address and setting.position == position
  }
}

spec fn has_address_clash_along(plan: Plan, path: Path) -> Bool {
  any route: Route {
    route.path == path and is_route(plan, route) and undoes_itself(plan, route)
  }
}

proof fn sets_what_its_path_needs(plan: Plan, route: Route) {
  require is_route(plan, route)
  claim every setting: Setting {
    (route.switches.has(setting) or route.flank.switches.has(setting))
      == needs_setting(plan, route.path, setting)
  }
}

// A path and an overlap decide a route's settings, apart from their order.
proof fn undo_alike(plan: Plan, first: Route, second: Route) {
  require is_route(plan, first) and is_route(plan, second)
  require first.path == second.path and first.overlap == second.overlap
  claim undoes_itself(plan, first) == undoes_itself(plan, second)

  sets_what_its_path_needs(plan, first)
  sets_what_its_path_needs(plan, second)
  prove first.overlap_switches == second.overlap_switches
  prove every setting: Setting {
    settings_of(first).has(setting) == settings_of(second).has(setting)
  }
}

proof fn address_clash_is_listed(plan: Plan, path: Path, routes: [Route]) {
  require are_routes_along(plan, path, routes)
  claim has_address_clash_along(plan, path) == any route in routes { undoes_itself(plan, route) }

  prove every route: Route {
    every listed in routes {
      if route.path == path and is_route(plan, route) and listed.overlap == route.overlap {
        undoes_itself(plan, route) == undoes_itself(plan, listed)
      }
    }
  } by {
    if route.path == path and is_route(plan, route) and listed.overlap == route.overlap {
      undo_alike(plan, route, listed)
    }
  }
}
