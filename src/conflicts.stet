// Decides which routes lock each other out.
part proofs/conflicts

import ./address_clashes { undo_each_other }
import ./plan { End, Pass, Plan, Setting, address_of, joined_to }
import ./routes { Command, Route, are_all_routes, is_route, settings_of }
import ./stray_cars { is_beside, rolls_in, runs_through }
import ./tracing { Path, end_ahead, is_path }

pub type Conflict = shared_track | overlap | opposite_settings

// The other's signals count too. Two routes that run head-on between signals with no section
// declared between them share nothing else.
fn runs_over(route: Route, other: Route) -> Bool {
  route.path.passes.any(pass => other.path.includes(pass.piece))
}

// A route that goes on from the overlap's own signal may use it, so that a train can run through.
fn fouls_overlap(route: Route, other: Route) -> Bool {
  route.path.start != other.path.destination
    and other.overlap.any(pass => route.path.includes(pass.piece))
}

fn needs_opposite_setting(route: Route, other: Route) -> Bool {
  theirs = other.settings()
  route.settings().any(ours => {
    theirs.any(setting => setting.switch == ours.switch and setting.position != ours.position)
  })
}

// Even if they set different switches, a command for one throws all that share its address.
fn sends_opposite_command(route: Route, other: Route) -> Bool {
  route.commands.any(ours => {
    other.commands.any(
      theirs => theirs.address == ours.address and theirs.position != ours.position
    )
  })
}

// The rules for the claims, which say them again without the code's helpers.

pub spec fn share_a_piece(first: Route, second: Route) -> Bool {
  any one in first.path.passes {
    any other in second.path.passes { one.piece == other.piece }
  }
}

pub spec fn disagree_on_a_switch(first: Route, second: Route) -> Bool {
  any one in settings_of(first) {
    any other in settings_of(second) {
      one.switch == other.switch and one.position != other.position
    }
  }
}

pub spec fn disagree_on_an_address(first: Route, second: Route) -> Bool {
  any one in first.commands {
    any other in second.commands {
      one.address == other.address and one.position != other.position
    }
  }
}

pub spec fn passes_a_signal_of(route: Route, other: Route) -> Bool {
  any pass in route.path.passes {
    pass.piece == other.path.start or pass.piece == other.path.destination
  }
}

pub spec fn share_track(first: Route, second: Route) -> Bool {
  first.path == second.path
    or share_a_piece(first, second)
    or passes_a_signal_of(first, second)
    or passes_a_signal_of(second, first)
}

// The route passes, begins at or ends at a piece of the other's overlap, and doesn't begin at that
// overlap's signal.
pub spec fn touches_overlap_of(route: Route, other: Route) -> Bool {
  route.path.start != other.path.destination and any held in other.overlap {
    held.piece == route.path.start
      or held.piece == route.path.destination
      or runs_through(route.path, held.piece)
  }
}

pub spec fn meet_on_an_overlap(first: Route, second: Route) -> Bool {
  touches_overlap_of(first, second) or touches_overlap_of(second, first)
}

pub spec fn must_conflict(first: Route, second: Route) -> Bool {
  share_track(first, second)
    or meet_on_an_overlap(first, second)
    or disagree_on_a_switch(first, second)
    or disagree_on_an_address(first, second)
}

// Returns why two routes can't be set at the same time, or none if they can.
fn conflict_between(first: Route, second: Route) -> Conflict? {
  claim (result is not none) == must_conflict(first, second)
  claim (result == :shared_track) == share_track(first, second)
  claim (result == :overlap)
    == (meet_on_an_overlap(first, second) and not share_track(first, second))

  // Two routes may differ only in their overlaps, and have no piece between their signals.
  if first.path == second.path { return :shared_track }
  if runs_over(first, second) or runs_over(second, first) { return :shared_track }
  if fouls_overlap(first, second) or fouls_overlap(second, first) { return :overlap }
  if needs_opposite_setting(first, second) { return :opposite_settings }
  if sends_opposite_command(first, second) { return :opposite_settings }
  none
}

// Has a row and a column for each route. A route doesn't conflict with itself.
pub type RouteTable { pub readonly routes: List<Route>, pub readonly cells: List<List<Conflict?>> }
  claim @cells.size == @routes.size and every row in @cells { row.size == @routes.size }
  // Two routes conflict just when they have to.
  claim every row in 0..@routes.size {
    every column in 0..@routes.size {
      (@cells[row][column] is not none)
        == (row != column and must_conflict(@routes[row], @routes[column]))
    }
  }
  // The reason that's given is shared track whenever there is some.
  claim every row in 0..@routes.size {
    every column in 0..@routes.size {
      (@cells[row][column] == :shared_track)
        == (row != column and share_track(@routes[row], @routes[column]))
    }
  }
  // Otherwise it's an overlap, whenever one is in the way.
  claim every row in 0..@routes.size {
    every column in 0..@routes.size {
      (@cells[row][column] == :overlap)
        == (row != column
          and meet_on_an_overlap(@routes[row], @routes[column])
          and not share_track(@routes[row], @routes[column]))
    }
  }
  // The table reads the same in both directions.
  claim every row in 0..@routes.size {
    every column in 0..@routes.size { @cells[row][column] == @cells[column][row] }
  }

fn cell(routes: [Route], row: Int, column: Int) -> Conflict? {
  if row == column { none } else { conflict_between(routes[row], routes[column]) }
}

pub fn RouteTable.new(take routes: List<Route>) -> RouteTable {
  claim result.routes == old routes

  cells = List.filled_by(routes.size, row => {
    List.filled_by(routes.size, column => cell(routes, row, column))
  })

  RouteTable { routes, cells }
}

// Returns the positions of the routes that the one at `row` locks out, in order.
pub fn RouteTable.locked_out_by(self, row: Int) -> List<Int> {
  require 0 <= row < @routes.size
  claim every column: Int {
    result.has(column) == (0 <= column < @routes.size and @cells[row][column] is not none)
  }

  claim every i in 1..result.size { result[i - 1] < result[i] }

  var columns = List<Int>()
  for column, conflict in @cells[row] {
    if conflict is not none { columns.push(column) }
  }

  columns
}

// No route can be set from a signal that another route needs at stop. `must_conflict` doesn't
// mention such signals. It holds because any train that leaves one runs into the other route.
pub proof fn signals_at_stop_are_locked(plan: Plan, table: RouteTable, row: Int, column: Int) {
  require 0 <= row < table.routes.size and 0 <= column < table.routes.size
  require is_route(plan, table.routes[row]) and is_route(plan, table.routes[column])
  require table.routes[row].flank.signals.has(table.routes[column].path.start)
  claim table.cells[row][column] is not none

  guarded = table.routes[row].path
  other = table.routes[column].path
  train_runs_in(plan, guarded, other, 0, End { piece: other.start, side: :signal_out })
}

// A train that overruns its signal, and stays on its overlap, can't hit one whose route is set at
// the same time, even while that stands at either of its signals.
// - This leaves out a route that begins at the overrun signal, which is the same train's.
pub proof fn overlaps_are_clear(table: RouteTable, row: Int, column: Int, held: Pass) {
  require 0 <= row < table.routes.size and 0 <= column < table.routes.size and row != column
  require table.cells[row][column] is none and table.routes[row].overlap.has(held)

  spec other = table.routes[column].path

  claim other.start == table.routes[row].path.destination or is_beside(other, held.piece)
}

// Without overlaps, each way has one route, which has no more settings than its own and its
// flank's. Two routes then conflict just if one runs over the other, or they disagree on one of
// those or on its address.
pub proof fn without_overlaps_nothing_is_added(
  plan: Plan,
  table: RouteTable,
  row: Int,
  column: Int,
) {
  require plan.overlaps.is_empty() and are_all_routes(plan, table.routes)
  require 0 <= row < table.routes.size and 0 <= column < table.routes.size

  spec first = table.routes[row]
  spec second = table.routes[column]

  claim first.overlap.is_empty() and first.overlap_switches.is_empty()
  claim (first.path == second.path) == (row == column)
  claim (table.cells[row][column] is not none)
    == (row != column
      and (share_a_piece(first, second)
        or passes_a_signal_of(first, second)
        or passes_a_signal_of(second, first)
        or disagree_on_a_switch(first, second)
        or disagree_on_an_address(first, second)))
}

// Setting a route never throws a switch that a route which is already set needs as it lies.
pub proof fn no_route_undoes_another(
  plan: Plan,
  table: RouteTable,
  row: Int,
  column: Int,
  ours: Setting,
  theirs: Setting,
) {
  require are_all_routes(plan, table.routes)
  require 0 <= row < table.routes.size and 0 <= column < table.routes.size and row != column
  require table.cells[row][column] is none

  spec first = table.routes[row]
  spec second = table.routes[column]

  require settings_of(first).has(ours)
  require settings_of(second).has(theirs)

  claim not undo_each_other(plan, ours, theirs)

  if address_of(plan, ours.switch) is some(address) and address_of(plan, theirs.switch) == address {
    prove first.commands.has(Command { address, position: ours.position })
    prove second.commands.has(Command { address, position: theirs.position })
  }
}

// Addresses add a conflict only where two different switches share one, and are needed differently.
// So they add none to a plan that has no addresses, or shares none.
pub proof fn only_shared_addresses_add_conflicts(plan: Plan, first: Route, second: Route) {
  require is_route(plan, first) and is_route(plan, second)
  require disagree_on_an_address(first, second) and not disagree_on_a_switch(first, second)
  claim any ours in settings_of(first) {
    any theirs in settings_of(second) {
      ours.switch != theirs.switch and undo_each_other(plan, ours, theirs)
    }
  }
}
