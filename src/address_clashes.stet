// Finds the addresses that a single route would need in both positions.
part proofs/address_clashes

import ./plan { Address, PieceId, Plan, Position, Setting, address_of, is_kind }
import ./routes {
  Route, are_routes_along, clashes_with, is_route, needs_setting, routes_along, settings_of,
}
import ./tracing { Path, has_sound_overlaps, is_path }

// A route needs one switch straight and another on its branch, but both have this address.
pub data AddressClash { path: Path, address: Address, straight: PieceId, branch: PieceId }

// No command can give both of these settings, and one for either undoes the other.
pub spec fn undo_each_other(plan: Plan, one: Setting, other: Setting) -> Bool {
  address_of(plan, one.switch) is not none
    and address_of(plan, one.switch) == address_of(plan, other.switch)
    and one.position != other.position
}

pub spec fn undoes_itself(plan: Plan, route: Route) -> Bool {
  any one in settings_of(route) {
    any other in settings_of(route) { undo_each_other(plan, one, other) }
  }
}

pub spec fn has_an_address_clash(plan: Plan) -> Bool {
  any route: Route { is_route(plan, route) and undoes_itself(plan, route) }
}

// Returns a clash for each switch that the route sets to its branch, if it sets one with the same
// address straight.
fn clashes_of(plan: Plan, route: Route) -> List<AddressClash> {
  claim result.is_empty() == not undoes_itself(plan, route)

  settings = route.settings()
  var set_straight = Map<Address, PieceId>()
  for at, setting in settings {
    invariant every address: Address {
      set_straight.has(address) == sends(plan, settings[..at], address, :straight)
    }

    if setting.position == :straight and plan.address(setting.switch) is some(address) {
      set_straight[address] = setting.switch
    }
  }

  var clashes = List<AddressClash>()
  for at, setting in settings {
    invariant clashes.is_empty() == every done in settings[..at] {
      not (done.position == :branch
        and address_of(plan, done.switch) is some(address)
        and set_straight.has(address))
    }

    if setting.position == :branch
        and plan.address(setting.switch) is some(address)
        and set_straight.get(address) is some(straight) {
      clashes.push(AddressClash { path: route.path, address, straight, branch: setting.switch })
    }
  }

  clashes
}

// Returns the first clash of each address that a route along one of the paths needs both ways.
pub fn find(plan: Plan, paths: [Path]) -> List<AddressClash> {
  proved require every path in paths { is_kind(plan, path.start, :signal) and is_path(plan, path) }
  proved require has_sound_overlaps(plan)
  proved require every path in paths {
    every overlap in plan.overlaps { not clashes_with(plan, overlap, path) }
  }

  claim result.is_empty() == every route: Route {
    not (paths.has(route.path) and is_route(plan, route) and undoes_itself(plan, route))
  }

  if plan.addresses.is_empty() { return [] }

  var clashes = List<AddressClash>()
  for at, path in paths {
    invariant clashes.is_empty()
      == every done in paths[..at] { not has_address_clash_along(plan, done) }

    routes = routes_along(plan, path)
    proof address_clash_is_listed(plan, path, routes)
    spec had_none = clashes.is_empty()
    for count, route in routes {
      invariant clashes.is_empty()
        == (had_none and every done in routes[..count] { not undoes_itself(plan, done) })

      spec still_had_none = clashes.is_empty()
      for seen, clash in clashes_of(plan, route) {
        invariant clashes.is_empty() == (still_had_none and seen == 0)

        if not clashes.any(earlier => earlier.address == clash.address) { clashes.push(clash) }
      }
    }
  }

  clashes
}
