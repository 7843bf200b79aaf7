import ./layouts { passing_loop, random_plan }
import ./plan { End }
import ./railway_model as model

test "a route sets the switches that it runs over" {
  plan = passing_loop()
  settings = all_routes(plan).flat_map(route => route.settings())
  expect settings.map(each => "{plan.full_name(each.switch)} {each.position.name}")
    == ["S/W1 straight", "S/W1 branch", "S/W2 straight", "S/W2 branch"]
}

test "with a route's settings a train takes that route, however other switches lie" (seed: u64) {
  plan = random_plan(seed)
  lies = model.all_lies(plan)
  for route in all_routes(plan) {
    settings = route.settings()
    expect Set.of(settings.map(setting => setting.switch)).size == settings.size

    entered = route.path.passes.map(pass => End { piece: pass.piece, side: pass.entry })
      + [End { piece: route.path.destination, side: :signal_in }]
    for lie in lies {
      is_set = route.switches.all(setting => lie[setting.switch].name == setting.position.name)
      expect is_set == (model.drive(plan, lie, route.path.start) == entered)
    }
  }
}
