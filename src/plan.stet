// The track plan: pieces of track, how their ends are joined, the signals' overlaps and the
// switches' addresses.

// The ends that a piece can have. `word` is how a plan file spells each.
pub table Side | word: Str {
  a            | "a"
  b            | "b"
  tip          | "tip"
  straight     | "straight"
  branch       | "branch"
  a1           | "a1"
  a2           | "a2"
  b1           | "b1"
  b2           | "b2"
  signal_in    | "in"
  signal_out   | "out"
}

pub type Kind = section | switch | crossing | signal | buffer

pub fn Kind.sides(self) -> List<Side> {
  match self {
    :section => [:a, :b]
    :switch => [:tip, :straight, :branch]
    :crossing => [:a1, :a2, :b1, :b2]
    :signal => [:signal_in, :signal_out]
    :buffer => [:a]
  }
}

// Returns the ends by which a car that came in at `entry` can leave, without reversing.
pub fn Kind.exits(self, entry: Side) -> List<Side> {
  match (self, entry) {
    (:section, :a) => [:b]
    (:section, :b) => [:a]
    (:switch, :tip) => [:straight, :branch]
    (:switch, :straight | :branch) => [:tip]
    (:crossing, :a1) => [:a2]
    (:crossing, :a2) => [:a1]
    (:crossing, :b1) => [:b2]
    (:crossing, :b2) => [:b1]
    (:signal, :signal_in) => [:signal_out]
    (:signal, :signal_out) => [:signal_in]
    else => []
  }
}

// The two ways that a switch can lie. `leg` is the end that its tip then leads to.
pub table Position | leg: Side {
  straight         | :straight
  branch           | :branch
}

// Each position is named after its leg, as the cards and the control file assume.
claim Position.straight.leg == :straight and Position.branch.leg == :branch

pub fn Position.opposite(self) -> Position {
  match self {
    :straight => :branch
    :branch => :straight
  }
}

// Returns the position that leads to this end, if it's one of a switch's two legs.
pub fn Side.position(self) -> Position? {
  match self {
    :straight => :straight
    :branch => :branch
    else => none
  }
}

pub type StationId = index of Plan.stations
pub type PieceId = index of Plan.pieces

pub data Station { name: Text, title: Text }
pub data Piece { station: StationId, name: Text, kind: Kind, line: Int }
pub data End { piece: PieceId, side: Side }

// What an end is joined to, and the line that says so.
pub data Joint { other: End, line: Int }

pub data Setting { switch: PieceId, position: Position }

pub fn Setting.opposite(self) -> Setting {
  Setting { switch: @switch, position: @position.opposite() }
}

// A train's way through one piece.
pub data Pass { piece: PieceId, entry: Side, exit: Side }

fn Pass.has_side(self, side: Side) -> Bool { @entry == side or @exit == side }

// A path never uses an end twice. That rules out passing a switch twice, as in a reversing loop,
// but lets a figure of eight use both tracks of its crossing.
pub fn Pass.shares_an_end_with(self, other: Pass) -> Bool {
  @piece == other.piece and (@has_side(other.entry) or @has_side(other.exit))
}

// The track beyond a signal that's held clear in case a train overruns it (Durchrutschweg).
pub data Overlap { signal: PieceId, passes: List<Pass>, line: Int }

// The number by which the control computer throws a switch. These limits are the owner's.
pub type Address = Int where 1 <= it <= 2048

pub data GivenAddress { address: Address, line: Int }

// No switch is asked to lie both ways.
pub spec fn is_consistent(settings: [Setting]) -> Bool {
  every one in settings {
    every other in settings {
      if one.switch == other.switch { one.position == other.position }
    }
  }
}

pub type Plan {
  pub readonly stations: List<Station> = [],
  pub readonly pieces: List<Piece> = [],
  pub readonly joints: Map<End, Joint> = Map(),
  pub readonly overlaps: List<Overlap> = [],  // in the order of their lines
  pub readonly addresses: Map<PieceId, GivenAddress> = Map(),
  first_switches: Map<Address, PieceId> = Map(),  // the first switch that was given each address
}
  // A joint links two different ends, and is the same from either side.
  claim every end, joint in @joints {
    end != joint.other and @joints.get(joint.other) == Joint { other: end, line: joint.line }
  }
  // Only ends that exist are joined, so a leg is always a switch's and `out` is always a signal's.
  claim every end, _ in @joints { is_end_of(@pieces, end) }
  // Every piece belongs to a station, and so to a card.
  claim every piece in @pieces { Int(piece.station) < @stations.size }
  // No overlap is given twice.
  claim @overlaps.all_distinct(overlap => (overlap.signal, overlap.passes))
  // Only switches have addresses.
  claim every id, _ in @addresses {
    @pieces.get(Int(id)) is some(piece) and piece.kind == :switch
  }
  // No command throws switches of two stations.
  claim every one, ours in @addresses {
    every other, theirs in @addresses {
      if ours.address == theirs.address { station_of(@pieces, one) == station_of(@pieces, other) }
    }
  }
  // Each address that's in use has a first switch, which has that address.
  claim every _, given in @addresses { @first_switches.has(given.address) }
  claim every address, first in @first_switches {
    @addresses.get(first) is some(given) and given.address == address
  }

// The position of the piece's station, in the plan and in the results.
pub spec fn station_of(pieces: [Piece], id: PieceId) -> Int? {
  piece = pieces.get(Int(id)) else return none
  Int(piece.station)
}

// These say again which ends each piece has, without `Kind.sides`.
pub spec fn has_side(kind: Kind, side: Side) -> Bool {
  match side {
    :a => kind is :section | :buffer
    :b => kind == :section
    :tip | :straight | :branch => kind == :switch
    :a1 | :a2 | :b1 | :b2 => kind == :crossing
    :signal_in | :signal_out => kind == :signal
  }
}

pub spec fn is_end_of(pieces: [Piece], end: End) -> Bool {
  pieces.get(Int(end.piece)) is some(piece) and has_side(piece.kind, end.side)
}

pub spec fn is_kind(plan: Plan, id: PieceId, kind: Kind) -> Bool {
  plan.pieces.get(Int(id)) is some(piece) and piece.kind == kind
}

pub fn Plan.new() -> Plan { Plan {} }

pub fn Plan.add_station(edit self, take station: Station) -> StationId {
  @stations.push(station)
  StationId.at(@stations, @stations.size - 1)
}

pub fn Plan.add_piece(edit self, take piece: Piece) -> PieceId {
  require Int(piece.station) < @stations.size

  @pieces.push(piece)
  PieceId.at(@pieces, @pieces.size - 1)
}

pub fn Plan.connect(edit self, first: End, second: End, line: Int) {
  require first != second and not @joints.has(first) and not @joints.has(second)
  proved require is_end_of(@pieces, first) and is_end_of(@pieces, second)

  @joints[first] = Joint { other: second, line }
  @joints[second] = Joint { other: first, line }
}

pub fn Plan.find_overlap(self, signal: PieceId, passes: [Pass]) -> read Overlap? {
  @overlaps.first_where(overlap => overlap.signal == signal and overlap.passes == passes)
}

pub fn Plan.add_overlap(edit self, take overlap: Overlap) {
  require @find_overlap(overlap.signal, overlap.passes) is none

  @overlaps.push(overlap)
}

// Returns the first switch that was given the address, unless it's in this switch's station.
pub fn Plan.owner_elsewhere(self, switch: PieceId, address: Address) -> PieceId? {
  first = try @first_switches.get(address)
  if @pieces[first].station == @pieces[switch].station { none } else { first }
}

pub fn Plan.add_address(edit self, switch: PieceId, given: GivenAddress) {
  require @pieces[switch].kind == :switch and not @addresses.has(switch)
  require @owner_elsewhere(switch, given.address) is none

  @addresses[switch] = given
  if not @first_switches.has(given.address) { @first_switches[given.address] = switch }
}

pub spec fn address_of(plan: Plan, switch: PieceId) -> Address? {
  given = plan.addresses.get(switch) else return none
  given.address
}

// Returns none for a switch that's thrown by hand.
pub fn Plan.address(self, switch: PieceId) -> Address? {
  claim result == address_of(self, switch)

  @addresses.get(switch)?.address
}

pub fn Plan.loose_ends(self) -> List<End> {
  claim every end: End {
    result.has(end) == (is_end_of(@pieces, end) and not @joints.has(end))
  }

  var loose = List<End>()
  for id: PieceId, piece in @pieces {
    for side in piece.kind.sides() {
      end = End { piece: id, side }
      if not @joints.has(end) { loose.push(end) }
    }
  }

  loose
}

pub spec fn joined_to(plan: Plan, end: End) -> End? {
  joint = plan.joints.get(end) else return none
  joint.other
}

// Returns the end that's joined to this one.
pub fn Plan.across(self, end: End) -> End {
  @joints.get(end)?.other else panic("a plan with loose ends is refused when it's read")
}

// What the results call a piece: its station's name, a slash and its own name.
pub spec fn name_of(plan: Plan, id: PieceId) -> [u8] {
  piece = plan.pieces.get(Int(id)) else return []
  station = plan.stations.get(Int(piece.station)) else return []
  station.name.bytes + ['/'] + piece.name.bytes
}

// A name in the results can only mean one piece.
pub spec fn has_unique_names(plan: Plan) -> Bool {
  every one: PieceId {
    every other: PieceId {
      if Int(one) < Int(other) < plan.pieces.size { name_of(plan, one) != name_of(plan, other) }
    }
  }
}

// Returns a name such as Alt/W1, which no other piece has.
pub fn Plan.full_name(self, id: PieceId) -> Text {
  claim result.bytes == name_of(self, id)

  piece = @pieces[id]
  "{@stations[piece.station].name}/{piece.name}"
}

pub fn Plan.end_name(self, end: End) -> Text { "{@full_name(end.piece)}.{end.side.word}" }

test "a car can pass through a piece backward wherever it can pass forward" {
  kind = each(Kind.all)
  entry = each(Side.all)
  for exit in kind.exits(entry) {
    expect kind.sides().has(entry) and kind.sides().has(exit)
    expect exit != entry and kind.exits(exit).has(entry)
  }
}

test "an end is loose until it's connected" {
  var plan = Plan.new()
  station = plan.add_station(Station { name: "Alt", title: "Altstadt" })
  track = plan.add_piece(Piece { station, name: "G1", kind: :section, line: 2 })
  buffer = plan.add_piece(Piece { station, name: "P1", kind: :buffer, line: 3 })
  plan.connect(End { piece: track, side: :b }, End { piece: buffer, side: :a }, 4)

  expect plan.loose_ends().map(end => plan.end_name(end)) == ["Alt/G1.a"]
  expect plan.across(End { piece: buffer, side: :a }) == End { piece: track, side: :b }
}
