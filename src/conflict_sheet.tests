import ./acceptance { all_routes }
import ./layouts { stub_station, switch_between_lines }
import ./plan { Plan }
import ./plan_file
import ./random_layouts { random_plan_with_overlaps }

fn sheet_and_listing(plan: Plan) -> (List<List<Text>>, Listing) {
  table = RouteTable(all_routes(plan))
  listing = Listing(plan, table)
  (csv.rows(render(table, listing), ';'), listing)
}

test "a cell says why its two routes conflict" {
  plan = plan_file.parse(switch_between_lines)
  expect sheet_and_listing(plan).0.map(row => row.join(","))
    == ["route,from,to,1,2", "1,Au/A,Au/B,,switch", "2,Au/C,Au/D,switch,"]
}

test "a cell says overlap, unless its routes share track too" {
  sheet = sheet_and_listing(plan_file.parse("{stub_station}overlap N1 W2.tip")).0
  expect sheet[1].join(",") == "1,Au/A,Au/N1,,track,track,overlap,,overlap"
}

test "the sheet reads the same both ways, and agrees with the control file" (seed: u64) {
  (sheet, listing) = sheet_and_listing(random_plan_with_overlaps(seed))
  expect sheet.size == listing.routes.size + 1
  for route in listing.routes {
    row = sheet[route.number]
    expect row[..3] == ["{route.number}", route.from, route.to]
    for other in listing.routes {
      cell = row[2 + other.number]
      expect sheet[0][2 + other.number] == "{other.number}"
      expect cell == sheet[other.number][2 + route.number]
      expect (cell != "") == route.locks_out.has(other.number)
      if route != other and route.track.any(piece => other.track.has(piece)) {
        expect cell == "track"
      }
    }
  }
}
