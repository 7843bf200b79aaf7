// Reads the text of a track plan. README.md describes the format.
import unicode
import ./plan {
  Address, End, GivenAddress, Kind, Overlap, Piece, PieceId, Plan, Station, StationId,
  has_unique_names, is_end_of, name_of,
}
import ./tracing { has_sound_overlaps }

pub data Mistake { line: Int, message: Text }
pub data InvalidPlan { mistakes: List<Mistake> }

// What's wrong with the line that's being read.
type BadLine { message: Text }

// A `connect` line, kept until every piece has been declared.
type ConnectLine { line: Int, station: Text?, first: Text, second: Text }

// An `overlap` line, kept until every end has been connected.
type OverlapLine { line: Int, station: Text?, signal: Text, exits: List<Text> } where exits.size > 0

// An `address` line, kept until every piece has been declared.
type AddressLine { line: Int, station: Text?, switch: Text, number: Text }

type Reader {
  plan: Plan = Plan.new(),
  current_station: StationId? = none,
  station_lines: Map<Text, Int> = Map(),
  pieces_by_name: Map<Text, PieceId> = Map(),
  connect_lines: List<ConnectLine> = [],
  overlap_lines: List<OverlapLine> = [],
  address_lines: List<AddressLine> = [],
}
  // Each piece is found by its name, so no two have the same one.
  claim every id: PieceId {
    if Int(id) < @plan.pieces.size { @pieces_by_name.get(name_of(@plan, id)) == id }
  }

// Returns a plan in which every end is connected, or fails with its mistakes. It stops after the
// first stage that finds any, since a wrong declaration or connection would cause more in the next.
pub fn parse(text: Str) -> Plan {
  claim if succeeds {
    every end: End {
      if is_end_of(result.pieces, end) { result.joints.has(end) }
    }
  }

  claim if succeeds { has_unique_names(result) }
  claim if succeeds { has_sound_overlaps(result) }

  var reader = Reader {}
  refuse_any(reader.read_lines(text))
  refuse_any(reader.connect_ends() + reader.add_addresses())
  refuse_any(loose_end_mistakes(reader.plan))
  refuse_any(reader.add_overlaps())
  reader.plan
}

// Fails with the mistakes, in the order of their lines, unless there are none.
fn refuse_any(take mistakes: List<Mistake>) {
  mistakes.sort_by(mistake => mistake.line)
  if not mistakes.is_empty() { fail InvalidPlan { mistakes } }
}

// Does what a line asks, and returns its mistake if it has one.
fn mistake_on(line: Int, apply: fn() fails BadLine) -> Mistake? {
  apply() catch BadLine { message } { return Mistake { line, message } }
  none
}

// Declares the stations and pieces, and keeps the other lines for the later stages.
fn Reader.read_lines(edit self, text: Str) -> List<Mistake> {
  // Editors differ in how they store an umlaut, and in whether they write a byte-order mark. A plan
  // that was joined from several files may have one for each.
  normalized = unicode.nfc(text.replace("\u{feff}", ""))

  var mistakes = List<Mistake>()
  for index, content in lines_of(normalized) {
    line = index + 1
    words = unicode.words(content.cut('#').0)
    if mistake_on(line, () => @read_line(line, words)) is some(mistake) { mistakes.push(mistake) }
  }

  mistakes
}

fn Reader.connect_ends(edit self) -> List<Mistake> {
  (copy @connect_lines).filter_map(given => mistake_on(given.line, () => @connect(given)))
}

fn Reader.add_addresses(edit self) -> List<Mistake> {
  (copy @address_lines).filter_map(given => mistake_on(given.line, () => @add_address(given)))
}

fn loose_end_mistakes(plan: Plan) -> List<Mistake> {
  plan.loose_ends().map(end => Mistake {
    line: plan.pieces[end.piece].line,
    message: "{plan.end_name(end)} isn't connected; if the track stops there, add a buffer",
  })
}

fn Reader.add_overlaps(edit self) -> List<Mistake> {
  (copy @overlap_lines).filter_map(given => mistake_on(given.line, () => @add_overlap(given)))
}

// Splits at each of Unicode's line breaks. `Str.lines` only knows LF and CR LF, and any other would
// let a comment or a title swallow the lines after it.
fn lines_of(text: Str) -> List<Str> {
  text.lines().flat_map(line => {
    unicode.split_where(
      line,
      c => c is '\r' | '\u{b}' | '\u{c}' | '\u{85}' | '\u{2028}' | '\u{2029}',
    )
  })
}

fn Reader.read_line(edit self, line: Int, words: [Str]) {
  keyword = words.first() else return
  operands = words[1..]
  if keyword == "station" {
    @begin_station(line, operands)
  } else if keyword == "connect" {
    [first, second] = operands
      else fail BadLine { message: "connect takes two ends, as in: connect W1.tip G1.a" }
    @connect_lines.push(ConnectLine { line, station: @station_name(), first, second })
  } else if keyword == "overlap" {
    if operands.size < 2 {
      fail BadLine {
        message: "overlap takes a signal and at least one end, as in: overlap N W1.tip",
      }
    }

    exits = operands[1..].map(word => copy word)
    @overlap_lines.push(OverlapLine { line, station: @station_name(), signal: operands[0], exits })
  } else if keyword == "address" {
    [switch, number] = operands
      else fail BadLine { message: "address takes a switch and a number, as in: address W1 17" }
    @address_lines.push(AddressLine { line, station: @station_name(), switch, number })
  } else if Kind.from_name(keyword) is some(kind) {
    if operands.is_empty() {
      fail BadLine { message: "{keyword} needs at least one name" }
    }

    for name in operands { @declare(line, kind, name) }
  } else {
    keywords = "station, {Kind.all.map(kind => kind.name).join(", ")}, connect, overlap or address"
    fail BadLine { message: "a line begins with {keywords}, and not with '{keyword}'" }
  }
}

fn Reader.station_name(self) -> Text? { @current_station.map(id => copy @plan.stations[id].name) }

fn check_name(name: Str) {
  for c in name.chars {
    if not (unicode.is_letter(c) or c is '0'..='9' | '_' | '-') {
      fail BadLine { message: "the name '{name}' may only have letters, digits, _ and -" }
    }
  }
}

fn Reader.begin_station(edit self, line: Int, words: [Str]) {
  name = words.first()
    else fail BadLine { message: "station needs a name, as in: station Alt Altstadt" }

  // A station with a bad name still begins here, so that its pieces aren't blamed too.
  title = if words.size > 1 { words[1..].join(" ") } else { copy name }
  @current_station = @plan.add_station(Station { name, title })

  check_name(name)
  if @station_lines.get(name) is some(earlier) {
    fail BadLine { message: "station {name} is already declared on line {earlier}" }
  }

  @station_lines[name] = line
}

fn Reader.declare(edit self, line: Int, kind: Kind, name: Str) {
  station = @current_station
    else fail BadLine { message: "a station line has to come before the first {kind.name}" }
  check_name(name)

  full_name = "{@plan.stations[station].name}/{name}"
  if @pieces_by_name.get(full_name) is some(earlier) {
    fail BadLine { message: "{full_name} is already declared on line {@plan.pieces[earlier].line}" }
  }

  id = @plan.add_piece(Piece { station, name, kind, line })
  @pieces_by_name[full_name] = id
}

fn Reader.connect(edit self, given: ConnectLine) {
  first = @find_free_end(given.station, given.first)
  second = @find_free_end(given.station, given.second)
  if first == second {
    fail BadLine { message: "{@plan.end_name(first)} can't be connected to itself" }
  }

  @plan.connect(first, second, given.line)
}

fn Reader.add_overlap(edit self, given: OverlapLine) {
  claim identical(@plan.pieces, old @plan.pieces) and identical(@plan.joints, old @plan.joints)
  claim identical(@plan.stations, old @plan.stations)
  claim if has_sound_overlaps(old @plan) { has_sound_overlaps(@plan) }

  signal = @find_piece(given.station, given.signal)
  if @plan.pieces[signal].kind != :signal {
    fail BadLine { message: "{@plan.full_name(signal)} isn't a signal" }
  }

  exits = given.exits.map(word => @find_end(given.station, word))
  passes = tracing.follow(@plan, signal, exits)
  if exits.get(passes.size) is some(wrong) {
    fail BadLine { message: "the overlap can't go on to {@plan.end_name(wrong)}" }
  }

  if @plan.find_overlap(signal, passes) is some(earlier) {
    fail BadLine { message: "this overlap is already given on line {earlier.line}" }
  }

  @plan.add_overlap(Overlap { signal, passes, line: given.line })
}

fn parse_address(word: Str) -> Address? { Address.of(try word.parse_digits(10)) }

fn Reader.add_address(edit self, given: AddressLine) {
  switch = @find_piece(given.station, given.switch)
  address = parse_address(given.number)
    else fail BadLine { message: "an address is a whole number from 1 to 2048" }
  name = @plan.full_name(switch)
  if @plan.pieces[switch].kind != :switch { fail BadLine { message: "{name} isn't a switch" } }
  if @plan.addresses.get(switch) is some(earlier) {
    fail BadLine { message: "{name} already has an address on line {earlier.line}" }
  }

  if @plan.owner_elsewhere(switch, address) is some(owner) {
    fail BadLine {
      message: "the address {address} belongs to {@plan.full_name(owner)}, in another station",
    }
  }

  @plan.add_address(switch, GivenAddress { address, line: given.line })
}

// Finds the piece that a name such as W1 or Alt/W1 means, on a line below `station`.
fn Reader.find_piece(self, station: Text?, name: Str) -> PieceId {
  full_name = if station is some(here) and not name.has('/') { "{here}/{name}" } else { copy name }
  @pieces_by_name.get(full_name) else fail BadLine { message: "'{full_name}' isn't declared" }
}

// Finds the end that a word such as W1.tip or Alt/W1.tip names.
fn Reader.find_end(self, station: Text?, word: Str) -> End {
  (name, side_word) = word.cut('.')
  piece = @find_piece(station, name)
  kind = @plan.pieces[piece].kind
  sides = kind.sides()
  side = sides.first_where(side => side_word == side.word) else {
    choices = sides.map(side => "{name}.{side.word}").join(", ")
    fail BadLine { message: "'{word}' isn't an end; this {kind.name} has {choices}" }
  }

  End { piece, side }
}

fn Reader.find_free_end(self, station: Text?, word: Str) -> End {
  end = @find_end(station, word)
  if @plan.joints.get(end) is some(earlier) {
    fail BadLine { message: "{@plan.end_name(end)} is already connected on line {earlier.line}" }
  }

  end
}
