// The route table by name. Every output is written from one Listing, so they can't disagree.
import codec
import json { Json }
import sha256
import ./address_clashes { undoes_itself }
import ./conflicts { RouteTable }
import ./plan {
  Address, Pass, PieceId, Plan, Position, Setting, StationId, address_of, is_kind, name_of,
  station_of,
}
import ./routes { Route, is_route, settings_of }

pub data NamedSetting { switch: Text, position: Position, address: Address? }

pub data Entry {
  number: Int,
  from: Text,
  to: Text,
  track: List<Text>,
  switches: List<NamedSetting>,
  flank_switches: List<NamedSetting>,
  signals_at_stop: List<Text>,
  unprotected_from: List<Text>,
  locks_out: List<Int>,
  overlap: List<Text>,
  overlap_switches: List<NamedSetting>,
  also_moves: List<NamedSetting>,
}

// The numbers of the routes on a station's card.
pub data StationRoutes {
  name: Text,
  title: Text,
  own_routes: List<Int> = [],    // those that begin at its signals
  other_routes: List<Int> = [],  // those that begin elsewhere, but need its switches or signals
}

// `edition` is a hash of the routes, by which a printed card can be matched with a control file.
pub data Listing { edition: Text, stations: List<StationRoutes>, routes: List<Entry> }

pub NamedSetting is Json { writes_null = true }
pub Entry is Json
pub Listing is Json

// People count routes from 1.
fn route_number(row: Int) -> Int { row + 1 }

pub fn Listing.route(self, number: Int) -> read Entry { @routes[number - 1] }

fn names(plan: Plan, pieces: [PieceId]) -> List<Text> { pieces.map(id => plan.full_name(id)) }

fn track_names(plan: Plan, passes: [Pass]) -> List<Text> {
  claim lists_pieces(plan, result, track_of(plan, passes))

  names(plan, passes.map(pass => pass.piece).filter(id => plan.pieces[id].kind != :signal))
}

fn named_settings(plan: Plan, settings: [Setting]) -> List<NamedSetting> {
  settings.map(each => NamedSetting {
    switch: plan.full_name(each.switch),
    position: each.position,
    address: plan.address(each.switch),
  })
}

spec fn lists_settings(plan: Plan, listed: [NamedSetting], settings: [Setting]) -> Bool {
  listed.size == settings.size and every i in 0..settings.size {
    listed[i].switch.bytes == name_of(plan, settings[i].switch)
      and listed[i].position == settings[i].position
      and listed[i].address == address_of(plan, settings[i].switch)
  }
}

spec fn lists_pieces(plan: Plan, listed: [Text], pieces: [PieceId]) -> Bool {
  listed.size == pieces.size
    and every i in 0..pieces.size { listed[i].bytes == name_of(plan, pieces[i]) }
}

// The sections, switches and crossings that the train passes, in order.
spec fn track_of(plan: Plan, passes: [Pass]) -> [PieceId] {
  passes.map(pass => pass.piece).filter(id => not is_kind(plan, id, :signal))
}

// Each is the number of one of `count` routes, and they're in ascending order.
spec fn are_route_numbers(numbers: [Int], count: Int) -> Bool {
  (every number in numbers { 1 <= number <= count })
    and every i in 1..numbers.size { numbers[i - 1] < numbers[i] }
}

// The numbers are those of the routes that conflict with the one at `row`.
spec fn lists_conflicts(table: RouteTable, row: Int, numbers: [Int]) -> Bool {
  are_route_numbers(numbers, table.routes.size) and every column in 0..table.routes.size {
    numbers.has(column + 1) == (table.cells[row][column] is not none)
  }
}

// Every field of the entry is that of the table's route at `row`.
pub spec fn lists_route(plan: Plan, table: RouteTable, row: Int, entry: Entry) -> Bool {
  route = table.routes.get(row) else return false
  entry.number == row + 1
    and entry.from.bytes == name_of(plan, route.path.start)
    and entry.to.bytes == name_of(plan, route.path.destination)
    and lists_pieces(plan, entry.track, track_of(plan, route.path.passes))
    and lists_settings(plan, entry.switches, route.switches)
    and lists_settings(plan, entry.flank_switches, route.flank.switches)
    and lists_pieces(plan, entry.signals_at_stop, route.flank.signals)
    and lists_pieces(plan, entry.unprotected_from, route.flank.unprotected_from)
    and lists_conflicts(table, row, entry.locks_out)
    and lists_pieces(plan, entry.overlap, route.overlap.map(pass => pass.piece))
    and lists_settings(plan, entry.overlap_switches, route.overlap_switches)
    and lists_settings(plan, entry.also_moves, route.also_moves)
}

fn entry(plan: Plan, table: RouteTable, row: Int) -> Entry {
  claim lists_route(plan, table, row, result)

  route = table.routes[row]
  Entry {
    number: route_number(row),
    from: plan.full_name(route.path.start),
    to: plan.full_name(route.path.destination),
    track: track_names(plan, route.path.passes),
    switches: named_settings(plan, route.switches),
    flank_switches: named_settings(plan, route.flank.switches),
    signals_at_stop: names(plan, route.flank.signals),
    unprotected_from: names(plan, route.flank.unprotected_from),
    locks_out: table.locked_out_by(row).map(column => route_number(column)),
    overlap: names(plan, route.overlap.map(pass => pass.piece)),
    overlap_switches: named_settings(plan, route.overlap_switches),
    also_moves: named_settings(plan, route.also_moves),
  }
}

// Returns true if the route needs one of the station's switches set, or one of its signals at stop.
fn depends_on(plan: Plan, route: Route, station: StationId) -> Bool {
  claim result == needs_station(plan, route, Int(station))

  route.settings().any(setting => plan.pieces[setting.switch].station == station)
    or route.flank.signals.any(signal => plan.pieces[signal].station == station)
}

spec fn needs_station(plan: Plan, route: Route, station: Int) -> Bool {
  (any setting in settings_of(route) { station_of(plan.pieces, setting.switch) == station })
    or any signal in route.flank.signals { station_of(plan.pieces, signal) == station }
}

// A station has the routes that begin at its signals, and then the others that need one of its
// switches or signals. Each is there once.
pub spec fn lists_station(plan: Plan, routes: [Route], id: Int, listed: StationRoutes) -> Bool {
  station = plan.stations.get(id) else return false
  listed.name == station.name
    and listed.title == station.title
    and are_route_numbers(listed.own_routes, routes.size)
    and are_route_numbers(listed.other_routes, routes.size)
    and every row, route in routes {
      begins_here = station_of(plan.pieces, route.path.start) == id
      listed.own_routes.has(row + 1) == begins_here
        and listed.other_routes.has(row + 1) == (not begins_here and needs_station(plan, route, id))
    }
}

fn station_routes(plan: Plan, routes: [Route], id: StationId) -> StationRoutes {
  claim lists_station(plan, routes, Int(id), result)

  var station = StationRoutes { name: plan.stations[id].name, title: plan.stations[id].title }
  for row, route in routes {
    if plan.pieces[route.path.start].station == id {
      station.own_routes.push(route_number(row))
    } else if depends_on(plan, route, id) {
      station.other_routes.push(route_number(row))
    }
  }

  station
}

// The listing has each of the table's routes and each of the plan's stations, and no others.
pub spec fn lists_table(plan: Plan, table: RouteTable, listing: Listing) -> Bool {
  listing.routes.size == table.routes.size
    and listing.stations.size == plan.stations.size
    and (every row, listed in listing.routes { lists_route(plan, table, row, listed) })
    and every id, listed in listing.stations { lists_station(plan, table.routes, id, listed) }
}

pub fn Listing.new(plan: Plan, table: RouteTable) -> Listing {
  claim lists_table(plan, table, result)

  routes = List.filled_by(table.routes.size, row => entry(plan, table, row))
  var stations = List<StationRoutes>()
  for id: StationId, _ in plan.stations { stations.push(station_routes(plan, table.routes, id)) }

  digest = sha256.sha256(json.encode(routes))
  Listing { edition: codec.hex(digest[..4]), stations, routes }
}

// The control file has no route that's missing from the cards.
pub proof fn every_route_has_a_card(plan: Plan, table: RouteTable, listing: Listing, row: Int) {
  require lists_table(plan, table, listing)
  require 0 <= row < table.routes.size and is_route(plan, table.routes[row])
  claim any station in listing.stations { station.own_routes.has(listing.routes[row].number) }
}

// No switch moves unseen. If a command for one of a route's settings throws it, then the route
// lists it with that position, and is on the card of the station where it stands.
pub proof fn every_move_is_listed(
  plan: Plan,
  table: RouteTable,
  listing: Listing,
  row: Int,
  ours: Setting,
  thrown: PieceId,
) {
  require lists_table(plan, table, listing) and 0 <= row < table.routes.size

  spec route = table.routes[row]
  spec listed = listing.routes[row]

  require is_route(plan, route) and not undoes_itself(plan, route)
  require settings_of(route).has(ours)
  require address_of(plan, thrown) is not none
    and address_of(plan, thrown) == address_of(plan, ours.switch)

  claim any setting in listed.switches
      + listed.flank_switches
      + listed.overlap_switches
      + listed.also_moves {
    setting.switch.bytes == name_of(plan, thrown) and setting.position == ours.position
  }

  claim any id, station in listing.stations {
    station_of(plan.pieces, thrown) == id
      and (station.own_routes + station.other_routes).has(listed.number)
  }

  // If the route sets this switch itself, that's to the same position, or it would undo itself.
  settings = settings_of(route)
  moved = Setting { switch: thrown, position: ours.position }
  prove settings.has(moved) or route.also_moves.has(moved)
  prove lists_route(plan, table, row, listed)
}

pub fn Listing.control_file(self) -> Text {
  claim json.try_decode<Listing>(result) == self

  json.pretty(json.encode(self)) + "\n"
}
