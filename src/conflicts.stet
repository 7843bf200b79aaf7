// Decides which routes lock each other out.
import ./routes { Route }

pub type Conflict = shared_track | opposite_settings

// The other's signals count too. Two routes that run head-on between signals with no section
// declared between them share nothing else.
fn runs_over(route: Route, other: Route) -> Bool {
  route.path.passes.any(pass => other.path.includes(pass.piece))
}

fn needs_opposite_setting(route: Route, other: Route) -> Bool {
  theirs = other.settings()
  route.settings().any(ours => {
    theirs.any(setting => setting.switch == ours.switch and setting.position != ours.position)
  })
}

// Returns why two routes can't be set at the same time, or none if they can.
fn conflict_between(first: Route, second: Route) -> Conflict? {
  if runs_over(first, second) or runs_over(second, first) { return :shared_track }
  if needs_opposite_setting(first, second) { return :opposite_settings }
  none
}

// Has a row and a column for each route. A route doesn't conflict with itself.
pub type RouteTable { pub readonly routes: List<Route>, pub readonly cells: List<List<Conflict?>> }

fn cell(routes: [Route], row: Int, column: Int) -> Conflict? {
  if row == column { none } else { conflict_between(routes[row], routes[column]) }
}

pub fn RouteTable.new(take routes: List<Route>) -> RouteTable {
  cells = List.filled_by(routes.size, row => {
    List.filled_by(routes.size, column => cell(routes, row, column))
  })

  RouteTable { routes, cells }
}

// Returns the positions of the routes that the one at `row` locks out, in order.
pub fn RouteTable.locked_out_by(self, row: Int) -> List<Int> {
  var columns = List<Int>()
  for column, conflict in @cells[row] {
    if conflict is not none { columns.push(column) }
  }

  columns
}
