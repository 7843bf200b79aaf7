import ./acceptance { all_routes }
import ./layouts { passing_loop, stub_overlaps, stub_station }
import ./plan { End }
import ./plan_file
import ./railway_model as model
import ./random_layouts {
  address_lines, in_one_station, random_plan, random_plan_with_overlaps, random_text_with_overlaps,
  shared_addresses_that_fit, shared_addresses_that_may_clash,
}
import ./spelling { spelled_settings }

test "a route sets the switches that it runs over" {
  plan = passing_loop()
  settings = all_routes(plan).flat_map(route => route.settings())
  expect spelled_settings(plan, settings)
    == ["S/W1 straight", "S/W1 branch", "S/W2 straight", "S/W2 branch"]
}

test "with a route's settings a train takes that route, however other switches lie" (seed: u64) {
  plan = random_plan(seed)
  lies = model.all_lies(plan)
  for route in all_routes(plan) {
    settings = route.settings()
    expect Set.of(settings.map(setting => setting.switch)).size == settings.size

    entered = route.path.passes.map(pass => End { piece: pass.piece, side: pass.entry })
      + [End { piece: route.path.destination, side: :signal_in }]
    for lie in lies {
      is_set = route.switches.all(setting => lie[setting.switch].name == setting.position.name)
      expect is_set == (model.drive(plan, lie, route.path.start) == entered)
    }
  }
}

test "a way has a route for each overlap, which sets the switches that it meets at the tip" {
  plan = plan_file.parse("{stub_station}{stub_overlaps}overlap N1 W2.tip")
  rows = all_routes(plan)[..3].map(route => {
    ids = [route.path.destination] + route.overlap.map(pass => pass.piece)
    settings = spelled_settings(plan, route.overlap_switches)
    "{ids.map(id => copy plan.pieces[id].name).join(" ")} | {settings.join(", ")}"
  })

  expect rows == ["N1 W2 | ", "N2 W3 Stub | Au/W3 straight", "N2 W3 W2 F | Au/W3 branch"]
}

test "overlaps repeat a route in the order of their lines, and change nothing else" (seed: u64) {
  plan = random_plan_with_overlaps(seed)
  var expected = List<Route>()
  for route in all_routes(random_plan(seed)) {
    overlaps = plan.overlaps.filter(overlap => overlap.signal == route.path.destination)
    if overlaps.is_empty() { expected.push(route) }
    for overlap in overlaps.sorted_by(overlap => overlap.line) {
      expected.push(Route { ..route, overlap: overlap.passes })
    }
  }

  expect all_routes(plan).map(route => Route { ..route, overlap_switches: [] }) == expected
}

test "an overrunning train stays on the overlap just if its switches are set" (seed: u64) {
  plan = random_plan_with_overlaps(seed)
  lies = model.all_lies(plan)
  for route in all_routes(plan) {
    expect lies.any(lie => route.settings().all(each => lie[each.switch] == each.position.leg))

    exits = route.overlap.map(pass => End { piece: pass.piece, side: pass.exit })
    for lie in lies {
      is_set = route.overlap_switches.all(each => lie[each.switch].name == each.position.name)
      overrun = model.overrun(plan, lie, route.path.destination)
      expect is_set == (overrun.first_items(exits.size) == exits)
    }
  }
}

test "shared addresses are refused just if no commands could set some route" (seed: u64) {
  text = in_one_station(random_text_with_overlaps(seed))
  addresses = shared_addresses_that_may_clash(plan_file.parse(text), seed)
  plan = plan_file.parse("{text}{address_lines(addresses)}")
  expected = all_routes(plan_file.parse(text))
  if expected.all(route => model.can_set(plan, addresses, route.settings())) {
    expect all_routes(plan).map(route => Route { ..route, commands: [], also_moves: [] })
      == expected
  } else {
    expect all_routes(plan) fails :address_clashes(_)
  }
}

test "just the other switches that a route's commands throw move along, in order" (seed: u64) {
  text = in_one_station(random_text_with_overlaps(seed))
  addresses = shared_addresses_that_fit(plan_file.parse(text), seed)
  lines = address_lines(addresses).lines().reversed().join("\n")
  plan = plan_file.parse("{text}{lines}")
  for route in all_routes(plan) {
    settings = route.settings()
    thrown = model.throw(plan, addresses, settings)
    others = model.pieces_of_kind(plan, "switch")
      .filter(id => thrown.has(id) and not settings.any(setting => setting.switch == id))
    expect route.also_moves.map(moved => (moved.switch, moved.position.leg))
      == others.map(id => (id, thrown[id]))
  }
}
