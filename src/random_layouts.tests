// Plans that are drawn at random for the tests. The same seed always gives the same plan.
import random
import ./acceptance { all_routes }
import ./plan { End, PieceId, Plan }
import ./plan_file
import ./railway_model as model

pub fn overlap_line(plan: Plan, signal: PieceId, exits: [End]) -> Text {
  "overlap {plan.full_name(signal)} {exits.map(end => plan.end_name(end)).join(" ")}\n"
}

// Returns the text of a plan with two stations, whose pieces are joined at random. It's full of
// loops and other shapes that nobody would think of testing.
pub fn random_plan_text(seed: u64) -> Text {
  var rng = random.new(seed), text = "", ends = List<Text>()
  kinds = [
    ("section", "a b"),
    ("switch", "tip straight branch"),
    ("crossing", "a1 a2 b1 b2"),
    ("signal", "in out"),
    ("buffer", "a"),
  ]
  for station in ["Alt", "Berg"] {
    text.add("station {station}\n")
    for (kind, sides) in kinds {
      for number in 0..rng.below(if kind == "switch" or kind == "signal" { 4 } else { 2 }) {
        text.add("{kind} {kind}{number}\n")
        for side in sides.words() { ends.push("{station}/{kind}{number}.{side}") }
      }
    }
  }

  if ends.size % 2 == 1 {
    text.add("buffer spare\n")
    ends.push("Berg/spare.a")
  }

  rng.shuffle(edit ends)
  for pair in ends.chunks(2) { text.add("connect {pair[0]} {pair[1]}\n") }
  text
}

pub fn random_plan(seed: u64) -> Plan { plan_file.parse(random_plan_text(seed)) }

// Returns up to three different overlaps for each signal, shuffled, as the ends that they leave by.
pub fn random_overlaps(plan: Plan, seed: u64) -> List<(PieceId, List<End>)> {
  var rng = random.new(~seed), overlaps = List<(PieceId, List<End>)>()
  lies = model.all_lies(plan)
  for signal in model.pieces_of_kind(plan, "signal") {
    for _ in 0..rng.below(4) {
      exits = model.overrun(plan, lies[rng.below(lies.size)], signal)
      if exits.size > 0 {
        overlaps.push_unique((signal, copy exits[..1 + rng.below(exits.size)]))
      }
    }
  }

  rng.shuffle(edit overlaps)
  overlaps
}

// Leaves out each overlap that would need a switch both ways, since that's a mistake.
pub fn random_text_with_overlaps(seed: u64) -> Text {
  var text = random_plan_text(seed)
  plan = plan_file.parse(text)
  for (signal, exits) in random_overlaps(plan, seed) {
    if model.needed_both_ways(plan, signal, exits) is none {
      text.add(overlap_line(plan, signal, exits))
    }
  }

  text
}

pub fn random_plan_with_overlaps(seed: u64) -> Plan {
  plan_file.parse(random_text_with_overlaps(seed))
}

// Moves the pieces of a random plan into one station, where any switches may share an address.
// Alt/switch0 becomes S/Alt-switch0.
pub fn in_one_station(text: Str) -> Text {
  var merged = "station S\n", station = ""
  for line in text.lines() {
    match line.words().list() {
      ["station", name] => station = name
      [kind, name] => merged.add("{kind} {station}-{name}\n")
      else => merged.add("{line.replace("/", "-")}\n")
    }
  }

  merged
}

// The next three give addresses to a plan's switches, by their full names.

// For a test in which addresses mustn't change the routes or their conflicts. About two in three of
// the switches get one of their own.
pub fn unshared_addresses(plan: Plan, seed: u64) -> Map<Text, Int> {
  var rng = random.new(seed +% 1), addresses = Map<Text, Int>()
  var unused = List.filled_by(2048, at => at + 1)
  for switch in model.pieces_of_kind(plan, "switch") {
    if rng.below(3) > 0 {
      addresses[plan.full_name(switch)] = unused.swap_remove(rng.below(unused.size))
    }
  }

  addresses
}

// For a test that needs the plan to be accepted. Each switch gets one of its station's three
// addresses, unless some route would then need that both ways.
pub fn shared_addresses_that_fit(plan: Plan, seed: u64) -> Map<Text, Int> {
  var rng = random.new(seed), addresses = Map<Text, Int>()
  found = all_routes(plan)
  for switch in model.pieces_of_kind(plan, "switch") {
    name = plan.full_name(switch)
    addresses[name] = 1 + rng.below(3) + 3 * Int(plan.pieces[switch].station)
    if not found.all(route => model.can_set(plan, addresses, route.settings())) {
      _ = addresses.swap_remove(name)
    }
  }

  addresses
}

// For a test of which plans are refused. There are just three addresses in all, so the plan has to
// be `in_one_station`.
pub fn shared_addresses_that_may_clash(plan: Plan, seed: u64) -> Map<Text, Int> {
  Map.of_pairs(unshared_addresses(plan, seed).map((switch, address) => (switch, 1 + address % 3)))
}

pub fn address_lines(addresses: Map<Text, Int>) -> Text {
  addresses.map((switch, address) => "address {switch} {address}\n").join("")
}

// Returns a station at whose signal A, declared on its second line, just `routes` routes begin. A
// passing loop doubles their number, a siding with a signal adds one, and one without adds none.
pub fn random_station(edit rng: random.Rng, name: Str, routes: Int) -> Text {
  var text = "station {name}\nsignal A\nbuffer West East\nconnect West.a A.in\n"
  var end: Text = "A.out", left = routes, n = 0
  while left > 0 {
    n += 1
    text.add("switch V{n}\nconnect {end} V{n}.tip\n")
    end = "V{n}.straight"
    if rng.below(4) == 0 {
      text.add("buffer P{n}\nconnect V{n}.branch P{n}.a\n")
    } else if left % 2 == 1 {
      text.add("signal Z{n}\nbuffer P{n}\nconnect V{n}.branch Z{n}.in\nconnect Z{n}.out P{n}.a\n")
      left -= 1
    } else {
      text.add("switch W{n}\nconnect {end} W{n}.straight\nconnect V{n}.branch W{n}.branch\n")
      end = "W{n}.tip"
      left /= 2
    }
  }

  "{text}connect {end} East.a\n"
}
