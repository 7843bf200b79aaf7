import random
import ./layouts { crossover, stub_station, two_junctions }
import ./railway_model as model
import ./random_layouts { overlap_line, random_plan_text }

fn mistakes_in(text: Str) -> List<Text> {
  _ = parse(text) catch InvalidPlan { mistakes } {
    return mistakes.map(mistake => "{mistake.line}: {mistake.message}")
  }

  []
}

fn joints_in(text: Str) -> List<Text> {
  plan = parse(text)
  plan.joints.filter_map((end, joint) => {
    names = (plan.end_name(end), plan.end_name(joint.other))
    if names.0 < names.1 { "{names.0} {names.1}" } else { none }
  })
}

const two_stations = """
  # Both stations have a G1.
  connect Alt/G1.b Berg/G1.a

  station Alt Altstadt (Neckar)
  connect P.a G1.a  # before its pieces
  section G1
  buffer P

  station Berg
    section G1
    buffer P
    connect G1.b P.a
  """

test "a name belongs to the station that it's declared in" {
  expect joints_in(two_stations) == ["Alt/G1.b Berg/G1.a", "Alt/G1.a Alt/P.a", "Berg/G1.b Berg/P.a"]
}

// The claims and the model both start from the parsed plan, so neither would notice a misreading.
test "a plan has just the pieces and the joints that its text has" (seed: u64) {
  text = random_plan_text(seed)
  var station = "", pieces = List<Text>(), joints = List<Text>()
  for line in text.lines() {
    match line.words().list()[..] {
      ["station", name] => station = name
      ["connect", first, second] => joints.append(["{first} {second}", "{second} {first}"])
      [kind, name] => pieces.push("{kind} {station}/{name}")
      else => panic("a random plan has no other lines")
    }
  }

  plan = parse(text)
  expect pieces == plan.pieces.map(
    piece => "{piece.kind.name} {plan.stations[piece.station].name}/{piece.name}"
  )
  expect joints.sorted()
    == plan.joints.map((end, joint) => "{plan.end_name(end)} {plan.end_name(joint.other)}").sorted()
}

test "each word for an end means that end" {
  plan = parse("""
    station S
    section G
    switch W
    crossing K
    signal A
    buffer P
    connect G.a W.straight
    connect G.b K.b1
    connect W.tip K.a1
    connect W.branch A.in
    connect K.a2 A.out
    connect K.b2 P.a
    """)
  expect plan.joints.keys().map(end => end.side)
    == [:a, :straight, :b, :b1, :tip, :a1, :branch, :signal_in, :a2, :signal_out, :b2, :a]
}

test "a station's title is the rest of its line, or else its name" {
  expect parse(two_stations).stations.map(station => station.title) == ["Altstadt (Neckar)", "Berg"]
}

test "a Windows file, and either spelling of an umlaut, are read" {
  text = "\u{feff}station Süd\r\nsection\tÜ\r\nconnect U\u{308}.a Su\u{308}d/Ü.b\r\n"
  expect joints_in(text) == ["Süd/Ü.a Süd/Ü.b"]
}

test "modules that were saved with byte-order marks can be joined into one plan" {
  alt = "\u{feff}station Alt\r\nbuffer P\r\n"
  berg = "\u{feff}station Berg\r\nbuffer P\r\nconnect P.a Alt/P.a\r\n"
  expect joints_in("{alt}{berg}") == ["Alt/P.a Berg/P.a"]
}

// README.md warns of this.
test "a module that ends in a comment with no line break swallows the next station line" {
  alt = "station Alt\nbuffer P  # the edge of the module"
  berg = "station Berg\nbuffer Q\nconnect Q.a Alt/P.a\n"
  expect joints_in("{alt}\n{berg}") == ["Alt/P.a Berg/Q.a"]
  expect joints_in("{alt}{berg}") == ["Alt/P.a Alt/Q.a"]
}

// Every way to end a line that Unicode has.
const line_breaks: List<Text> = [
  "\n",
  "\r\n",
  "\r",
  "\u{b}",
  "\u{c}",
  "\u{85}",
  "\u{2028}",
  "\u{2029}",
]

test "a plan reads the same, however its lines are stored" (seed: u64) {
  var rng = random.new(seed), stored = ""
  plain = random_plan_text(seed)
  lines = plain.lines()
  for line in lines {
    mark = if rng.below(2) == 0 { "" } else { "\u{feff}" }
    remark = if rng.below(2) == 0 { "" } else { " # a remark" }
    stored.add("{mark}{line}{remark}{line_breaks[rng.below(line_breaks.size)]}")
  }

  expect parse(stored).stations == parse(plain).stations
  expect parse(stored).pieces == parse(plain).pieces
  expect joints_in(stored) == joints_in(plain)
  expect mistakes_in("{stored}switch") == ["{lines.size + 1}: switch needs at least one name"]
}

test "each wrong declaration is reported with its line" {
  text = """
    section G0
    station
    station Alt
    weiche W1
    switch
    switch W.1
    switch W1
    signal W1
    connect W1.tip
    station Alt
    station A/B
    """
  expect mistakes_in(text) == [
    "1: a station line has to come before the first section",
    "2: station needs a name, as in: station Alt Altstadt",
    "4: a line begins with station, section, switch, crossing, signal, buffer, connect, overlap or address, and not with 'weiche'",
    "5: switch needs at least one name",
    "6: the name 'W.1' may only have letters, digits, _ and -",
    "8: Alt/W1 is already declared on line 7",
    "9: connect takes two ends, as in: connect W1.tip G1.a",
    "10: station Alt is already declared on line 3",
    "11: the name 'A/B' may only have letters, digits, _ and -",
  ]
}

test "each wrong connection is reported with its line" {
  text = """
    connect W1.tip W1.branch
    station Alt
    switch W1
    signal A
    connect W1.tip W2.tip
    connect W1.left A.in
    connect A W1.tip
    connect W1.tip W1.tip
    connect W1.tip A.out
    connect A.in W1.tip
    """
  expect mistakes_in(text) == [
    "1: 'W1' isn't declared",
    "5: 'Alt/W2' isn't declared",
    "6: 'W1.left' isn't an end; this switch has W1.tip, W1.straight, W1.branch",
    "7: 'A' isn't an end; this signal has A.in, A.out",
    "8: Alt/W1.tip can't be connected to itself",
    "10: Alt/W1.tip is already connected on line 9",
  ]
}

test "a forgotten connection is a mistake" {
  expect mistakes_in(two_stations.replace("connect Alt/G1.b Berg/G1.a", "")) == [
    "6: Alt/G1.b isn't connected; if the track stops there, add a buffer",
    "10: Berg/G1.a isn't connected; if the track stops there, add a buffer",
  ]
}

test "a damaged plan is refused, or has no loose ends" (position: u16, new_byte: u8?) {
  var damaged = copy two_stations.bytes
  index = Int(position) % damaged.size
  if new_byte is some(byte) { damaged[index] = byte } else { damaged.truncate(index) }

  plan = parse(damaged.utf8_lossy()) catch InvalidPlan { mistakes } {
    expect not mistakes.is_empty()
    return
  }

  expect plan.loose_ends().is_empty()
}

fn overlaps_in(text: Str) -> List<Text> {
  plan = parse(text)
  plan.overlaps.map(overlap => {
    exits = overlap.passes.map(pass => End { piece: pass.piece, side: pass.exit })
    overlap_line(plan, overlap.signal, exits)
  })
}

test "an overlap's names are looked up as in connect, and may be declared later" {
  early = "overlap Au/N1 Au/W2.tip\n"
  late = "overlap N2 W3.branch W2.tip F.in\nstation Berg\noverlap Au/P1 Au/W1.tip\n"
  expect overlaps_in("{early}{stub_station}{late}") == [
    "overlap Au/N1 Au/W2.tip\n",
    "overlap Au/N2 Au/W3.branch Au/W2.tip Au/F.in\n",
    "overlap Au/P1 Au/W1.tip\n",
  ]
}

test "an overlap with no end is a mistake" {
  expect mistakes_in("{stub_station}{each("overlap", "overlap N1")}")
    == ["23: overlap takes a signal and at least one end, as in: overlap N W1.tip"]
}

test "each wrong overlap is reported with its line" {
  overlaps = """
    overlap N3 W2.tip
    overlap N1 W4.tip
    overlap N1 W2
    overlap G1 N1.out
    overlap N1 W2.tip Line.b
    overlap N1 W2.straight
    overlap N1 W2.branch W3.tip
    overlap N1 W2.tip F.in Line.b Z.out
    overlap N2 W3.straight Stub.b End.a
    overlap N1 W2.tip
    overlap N1 W2.tip F.in
    overlap Au/N1 Au/W2.tip
    overlap N1 W2.tip
    """
  expect mistakes_in("{stub_station}{overlaps}") == [
    "23: 'Au/N3' isn't declared",
    "24: 'Au/W4' isn't declared",
    "25: 'W2' isn't an end; this switch has W2.tip, W2.straight, W2.branch",
    "26: Au/G1 isn't a signal",
    "27: the overlap can't go on to Au/Line.b",
    "28: the overlap can't go on to Au/W2.straight",
    "29: the overlap can't go on to Au/W2.branch",
    "30: the overlap can't go on to Au/Z.out",
    "31: the overlap can't go on to Au/End.a",
    "34: this overlap is already given on line 32",
    "35: this overlap is already given on line 32",
  ]
}

test "an overlap may use both tracks of a crossing, but can't come out of a reversing loop" {
  text = """
    station S
    signal A
    switch W
    crossing K
    buffer P
    connect P.a A.in
    connect A.out W.tip
    connect W.straight K.a1
    connect K.a2 K.b1
    connect K.b2 W.branch
    overlap A W.straight K.a2 K.b2
    """
  expect mistakes_in(text).is_empty()
  expect mistakes_in("{text} W.tip") == ["11: the overlap can't go on to S/W.tip"]
}

test "a loose end is reported, and no overlap is followed over it" {
  text = stub_station.replace("connect N1.out W2.straight", "overlap N1 W2.tip")
  expect mistakes_in(text).map(mistake => copy mistake.cut(';').0)
    == ["3: Au/W2.straight isn't connected", "4: Au/N1.out isn't connected"]
}

// Each line follows a train for a while, and then names one more end, which may be any at all.
test "an overlap is read just if an overrunning train can take it" (seed: u64) {
  var rng = random.new(seed)
  text = random_plan_text(seed)
  plan = parse(text)
  lies = model.all_lies(plan)
  for signal in model.pieces_of_kind(plan, "signal") {
    runs = lies.map(lie => model.overrun(plan, lie, signal))
    run = runs[rng.below(runs.size)]
    begun = run[..rng.below(run.size + 1)]
    ahead = plan.joints[begun.last() else End { piece: signal, side: :signal_out }].other
    ends = plan.joints.keys()
    near = ends.filter(end => end.piece == ahead.piece)
    for end in near + [ends[rng.below(ends.size)]] {
      exits = begun + [end]
      line = overlap_line(plan, signal, exits)
      if runs.any(other => other.first_items(exits.size) == exits) {
        expect overlaps_in("{text}{line}") == [line]
      } else {
        expect mistakes_in("{text}{line}")
          == ["{text.lines().size + 1}: the overlap can't go on to {plan.end_name(end)}"]
      }
    }
  }
}

fn addresses_in(text: Str) -> List<Text> {
  plan = parse(text)
  plan.addresses.map((switch, given) => "{plan.full_name(switch)} {given.address}")
}

test "an address's name is looked up as in connect, and may be declared later" {
  berg = """
    station Berg
    address W1 21
    address Au/W1 17
    switch W1
    buffer P
    connect W1.tip P.a
    connect W1.straight W1.branch
    """
  expect addresses_in("address Au/W2 17\n{crossover}{berg}")
    == ["Au/W2 17", "Berg/W1 21", "Au/W1 17"]
}

const bad_number = "an address is a whole number from 1 to 2048"

test "an address is from 1 to 2048, however many zeros lead it" {
  number = each(0, 1, 8, 10, 17, 2047, 2048, 2049, 65_553)
  text = "{crossover}address W1 {"0".repeat(each(0, 1, 40))}{number}"
  if 1 <= number <= 2048 {
    expect addresses_in(text) == ["Au/W1 {number}"]
  } else {
    expect mistakes_in(text) == ["17: {bad_number}"]
  }
}

test "an address has nothing but digits" {
  word =
    each("+17", "-17", "17.0", "1_7", "0x11", "1e1", "17a", "W2", "１７", "18446744073709551633")
  expect mistakes_in("{crossover}address W1 {word}") == ["17: {bad_number}"]
}

test "an address line has just one name and one number" {
  expect mistakes_in("{crossover}address {each("", "W1", "17", "W1 W2 17", "W1 17 18")}")
    == ["17: address takes a switch and a number, as in: address W1 17"]
}

test "each wrong address is reported with its line, in order among the wrong connections" {
  lines = """
    address W3 17
    address W1.tip 17
    address G1 17
    connect W1.tip W2.tip
    address W1 0
    address W1 17
    address W1 18
    address Au/W1 17
    """
  expect mistakes_in("{crossover}{lines}") == [
    "17: 'Au/W3' isn't declared",
    "18: 'Au/W1.tip' isn't declared",
    "19: Au/G1 isn't a switch",
    "20: Au/W1.tip is already connected on line 7",
    "21: {bad_number}",
    "23: Au/W1 already has an address on line 22",
    "24: Au/W1 already has an address on line 22",
  ]
}

test "another station's address is the last fault that's looked for" {
  lines = """
    address Ost/W2 17
    address Ost/W3 17
    address Nord/G1 17
    address Nord/W1 17
    address Nord/W1 18
    address Nord/W1 17
    """
  expect mistakes_in("{two_junctions}\n{lines}") == [
    "26: 'Ost/W3' isn't declared",
    "27: Nord/G1 isn't a switch",
    "28: the address 17 belongs to Ost/W2, in another station",
    "30: Nord/W1 already has an address on line 29",
  ]
}

// The lines come in any order, and all stand below the last station.
test "an address is refused just if another station's switch was given it first" (seed: u64) {
  var rng = random.new(seed), text = random_plan_text(seed), mistakes = List<Text>()
  plan = parse(text)
  var switches = model.pieces_of_kind(plan, "switch").map(id => plan.full_name(id))
  rng.shuffle(edit switches)

  var first_switches = Map<Int, Text>()
  for switch in switches {
    address = 1 + rng.below(3)
    text.add("address {switch} {address}\n")
    first = first_switches.get_or_insert(address, switch)
    if first.cut('/').0 != switch.cut('/').0 {
      fault = "the address {address} belongs to {first}, in another station"
      mistakes.push("{text.lines().size}: {fault}")
    }
  }

  expect mistakes_in(text) == mistakes
}
