// The table of conflicting routes, as CSV for a spreadsheet.
import csv
import ./conflicts { Conflict, RouteTable }
import ./listing { Listing }

table mark(conflict: Conflict?) -> Str {
  some(:shared_track)      => "track"
  some(:opposite_settings) => "switch"
  none                     => ""
}

// Has a row and a column for each route. `listing` has to be the one that was made from `table`.
pub fn render(table: RouteTable, listing: Listing) -> Text {
  var sheet = csv.Writer.for_people(',')
  for heading in ["route", "from", "to"] { sheet.write_cell(heading) }
  for route in listing.routes { sheet.write_cell("{route.number}") }
  sheet.end_row()

  for row, route in listing.routes {
    sheet.write_cell("{route.number}")
    sheet.write_cell(route.from)
    sheet.write_cell(route.to)
    for conflict in table.cells[row] { sheet.write_cell(mark(conflict)) }
    sheet.end_row()
  }

  // Without the byte-order mark, Excel garbles umlauts.
  "\u{feff}{sheet.take_text()}"
}
