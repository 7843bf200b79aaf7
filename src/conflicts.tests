import ./acceptance { all_routes }
import ./layouts { passing_loop, small_plan, stub_overlaps, stub_station, switch_between_lines }
import ./plan { End, PieceId, Plan, Side }
import ./plan_file
import ./railway_model as model
import ./random_layouts {
  address_lines, in_one_station, random_plan, random_plan_with_overlaps, random_text_with_overlaps,
  shared_addresses_that_fit,
}

// Draws each route's row, with T for shared track, O for an overlap and S for opposite settings.
fn rows(plan: Plan) -> List<Text> {
  table = RouteTable(all_routes(plan))
  List.filled_by(table.routes.size, row => {
    path = table.routes[row].path
    marks = table.cells[row].map(conflict => match conflict {
      some(:shared_track) => "T"
      some(:overlap) => "O"
      some(:opposite_settings) => "S"
      none => "."
    })

    "{plan.pieces[path.start].name}-{plan.pieces[path.destination].name} {marks.join("")}"
  })
}

test "two trains can enter a passing loop at once, but not the same track" {
  expect rows(passing_loop()) == ["A-N1 .TT.", "A-N2 T..T", "F-P1 T..T", "F-P2 .TT."]
}

test "a route doesn't lock out the one that follows it" {
  plan = small_plan(
    ["signal A B C", "section G H", "buffer P Q"],
    "P.a A.in, A.out G.a, G.b B.in, B.out H.a, H.b C.in, C.out Q.a",
  )
  expect rows(plan) == ["A-B ..", "B-C .."]
}

test "routes over the two tracks of a crossing conflict" {
  plan = small_plan(
    ["signal A B C D", "crossing K", "buffer P Q R T"],
    "P.a A.in, A.out K.a1, K.a2 B.in, B.out Q.a, R.a C.in, C.out K.b1, K.b2 D.in, D.out T.a",
  )
  expect rows(plan) == ["A-B .T", "C-D T."]
}

test "routes that need one flank switch in opposite positions conflict" {
  plan = plan_file.parse(switch_between_lines)
  expect rows(plan) == ["A-B .S", "C-D S."]
}

test "routes that set off toward each other conflict, even with no section between them" {
  plan = small_plan(
    ["signal A B East West", "buffer P Q"],
    "P.a West.out, West.in A.in, A.out B.out, B.in East.in, East.out Q.a",
  )
  expect rows(plan) == ["A-East .T", "B-West T."]
}

test "two routes over one way conflict, even with no section between its signals" {
  plan = plan_file.parse("""
    station S
    signal A B
    section G H
    buffer P Q
    connect P.a A.in
    connect A.out B.in
    connect B.out G.a
    connect G.b H.a
    connect H.b Q.a
    overlap B G.b
    overlap B G.b H.b
    """)
  expect rows(plan) == ["A-B .T", "A-B T."]
}

// With the stub, a train can come in from F or leave from N1 meanwhile, but none can run through.
test "one overlap lets trains cross, and the other lets a train run through" {
  expect rows(plan_file.parse("{stub_station}{stub_overlaps}"))[1..3]
    == ["A-N2 T.T.T.S", "A-N2 TT.OTO."]
}

//     West - A> - B> - G - <C - <D - East
test "a signal that an overlap passes from behind is held too, but overlaps may share track" {
  text = """
    station S
    signal A B C D
    section G
    buffer West East
    connect West.a A.in
    connect A.out B.in
    connect B.out G.a
    connect G.b C.out
    connect C.in D.out
    connect D.in East.a
    overlap C G.a
    overlap B G.b
    """
  expect rows(plan_file.parse(text)) == ["A-B ..", "D-C .."]
  expect rows(plan_file.parse("{text} C.in")) == ["A-B .O", "D-C O."]
}

// Returns the pieces that a train runs through, and both ends of each joint that it runs over.
fn footprint(plan: Plan, route: Route) -> (Set<PieceId>, Set<End>) {
  lie = Map.of(route.switches, setting => (setting.switch, setting.position.leg))
  entered = model.drive(plan, lie, route.path.start) else panic("a route can be driven")
  pieces = entered[..entered.size - 1].map(end => end.piece)
  (Set.of(pieces), Set.of(entered + entered.map(end => plan.joints[end].other)))
}

test "two routes are allowed just if both can be set, and the trains never meet" (seed: u64) {
  plan = random_plan(seed)
  table = RouteTable(all_routes(plan))
  lies = model.all_lies(plan)
  for row, first in table.routes {
    (first_pieces, first_ends) = footprint(plan, first)
    var expected = List<Int>()
    for column, second in table.routes {
      (pieces, ends) = footprint(plan, second)
      trains_meet = first_pieces.has_any(pieces) or first_ends.has_any(ends)
      needed = first.switches + first.flank.switches + second.switches + second.flank.switches
      can_set_both = lies.any(lie => needed.all(each => lie[each.switch] == each.position.leg))
      if row != column and (trains_meet or not can_set_both) { expected.push(column) }
    }

    expect table.locked_out_by(row) == expected
  }
}

// Returns true if the first train is anywhere that the second may slide to, unless it's that train
// going on. Each is driven with its own settings, and with any other switch straight.
fn is_in_the_way(plan: Plan, route: Route, other: Route) -> Bool {
  var lie = Map.of(model.pieces_of_kind(plan, "switch"), id => (id, Side.straight))
  for setting in other.overlap_switches { lie[setting.switch] = setting.position.leg }
  slide = model.overrun(plan, lie, other.path.destination)

  var occupied = footprint(plan, route).0
  occupied.extend([route.path.start, route.path.destination])
  route.path.start != other.path.destination
    and slide[..other.overlap.size].any(end => occupied.has(end.piece))
}

test "with overlaps too, each cell has the first reason that the trains give it" (seed: u64) {
  plan = random_plan_with_overlaps(seed)
  table = RouteTable(all_routes(plan))
  lies = model.all_lies(plan)
  footprints = table.routes.map(route => footprint(plan, route))
  for row, first in table.routes {
    for column, second in table.routes {
      (ours, theirs) = (footprints[row], footprints[column])
      needed = [first, second].flat_map(
        each => each.switches + each.flank.switches + each.overlap_switches
      )
      expected: Conflict? = if row == column {
        none
      } else if ours.0.has_any(theirs.0) or ours.1.has_any(theirs.1) {
        :shared_track
      } else if is_in_the_way(plan, first, second) or is_in_the_way(plan, second, first) {
        :overlap
      } else if lies.any(lie => needed.all(each => lie[each.switch] == each.position.leg)) {
        none
      } else {
        :opposite_settings
      }

      expect table.cells[row][column] == expected
    }
  }
}

test "no route can be set from a signal that another route needs at stop" (seed: u64) {
  table = RouteTable(all_routes(random_plan_with_overlaps(seed)))
  for row, route in table.routes {
    for column, other in table.routes {
      if route.flank.signals.has(other.path.start) { expect table.cells[row][column] is not none }
    }
  }
}

// The station's two throats are set independently, unless one command throws both.
test "routes that need two switches with one address in opposite positions conflict" {
  expect rows(plan_file.parse("{stub_station}address W1 7\naddress W2 8"))[..2]
    == rows(plan_file.parse(stub_station))[..2]
  expect rows(plan_file.parse(stub_station))[..2] == ["A-N1 .TT...", "A-N2 T..T.."]
  expect rows(plan_file.parse("{stub_station}address W1 7\naddress W2 7"))[..2]
    == ["A-N1 .TTS.S", "A-N2 T.STS."]
}

// Two random layouts stand side by side, since in one alone most routes conflict already.
test "shared addresses lock out just the routes that no commands could set together" (seed: u64) {
  other = random_text_with_overlaps(~seed).replace("Alt", "Au").replace("Berg", "Wald")
  text = in_one_station("{random_text_with_overlaps(seed)}{other}")
  unaddressed = plan_file.parse(text)
  before = RouteTable(all_routes(unaddressed))

  addresses = shared_addresses_that_fit(unaddressed, seed)
  plan = plan_file.parse("{text}{address_lines(addresses)}")
  table = RouteTable(all_routes(plan))
  for row, first in before.routes {
    for column, second in before.routes {
      can_set_both = model.can_set(plan, addresses, first.settings() + second.settings())
      earlier = before.cells[row][column]
      expect table.cells[row][column]
        == if earlier is none and not can_set_both { :opposite_settings } else { earlier }
    }
  }
}
