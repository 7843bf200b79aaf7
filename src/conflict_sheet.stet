// The table of conflicting routes, as CSV for a German spreadsheet, which expects semicolons.
import csv
import ./conflicts { Conflict, RouteTable }
import ./listing { Listing }

table mark(conflict: Conflict?) -> Str {
  some(:shared_track)      => "track"
  some(:overlap)           => "overlap"
  some(:opposite_settings) => "switch"
  none                     => ""
}

spec fn is_mark(text: Str, conflict: Conflict?) -> Bool {
  match conflict {
    some(:shared_track) => text == "track"
    some(:overlap) => text == "overlap"
    some(:opposite_settings) => text == "switch"
    none => text == ""
  }
}

spec fn is_heading_row(listing: Listing, cells: [Text]) -> Bool {
  cells.size == 3 + listing.routes.size
    and cells[0] == "route"
    and cells[1] == "from"
    and cells[2] == "to"
    and every column, route in listing.routes { cells[3 + column] == signed_decimal(route.number) }
}

spec fn is_route_row(table: RouteTable, listing: Listing, row: Int, cells: [Text]) -> Bool {
  route = listing.routes.get(row) else return false
  conflicts = table.cells.get(row) else return false
  cells.size == 3 + conflicts.size
    and cells[0] == signed_decimal(route.number)
    and cells[1] == route.from
    and cells[2] == route.to
    and every column, conflict in conflicts { is_mark(cells[3 + column], conflict) }
}

fn heading_row(listing: Listing) -> List<Text> {
  claim is_heading_row(listing, result)

  var cells: List<Text> = ["route", "from", "to"]
  for route in listing.routes { cells.push("{route.number}") }
  cells
}

fn route_row(table: RouteTable, listing: Listing, row: Int) -> List<Text> {
  claim is_route_row(table, listing, row, result)

  route = listing.routes[row]
  var cells: List<Text> = ["{route.number}", route.from, route.to]
  for conflict in table.cells[row] { cells.push(mark(conflict)) }
  cells
}

// Has a row and a column for each route. `listing` has to be the one that was made from `table`.
pub fn render(table: RouteTable, listing: Listing) -> Text {
  // The CSV writer is given the headings, and then each route's row in order.
  claim before csv.Writer.write_row(_, cells) {
    written = csv.Writer.write_row.calls.size
    if written == 0 {
      is_heading_row(listing, cells)
    } else {
      is_route_row(table, listing, written - 1, cells)
    }
  }

  claim csv.Writer.write_row.calls.size == listing.routes.size + 1

  var sheet = csv.Writer.for_people(';')
  sheet.write_row(heading_row(listing))
  for row in 0..listing.routes.size { sheet.write_row(route_row(table, listing, row)) }

  // Without the byte-order mark, Excel garbles umlauts.
  "\u{feff}{sheet.take_text()}"
}
