// What the page of cards has to say, given what's in the control file. This is only for the claims,
// and calls none of the code that writes the page.
part of cards

spec fn setting_text(setting: NamedSetting) -> [u8] {
  position = if setting.position == :straight { "straight".bytes } else { "branch".bytes }
  named = "<div>".bytes + setting.switch.bytes.html_escaped() + " <b>" + position + "</b>"
  address = setting.address else return named + "</div>"
  named + " (" + signed_decimal(address) + ")</div>"
}

spec fn settings_text(settings: [NamedSetting]) -> [u8] {
  opaque
  "<td>".bytes + settings.flat_map(setting => setting_text(setting)) + "</td>"
}

// The overlap's track has a line of its own, above its settings.
spec fn overlap_text(route: Entry) -> [u8] {
  opaque
  settings = route.overlap_switches.flat_map(setting => setting_text(setting))
  if route.overlap.size == 0 { return "<td>".bytes + settings + "</td>" }
  "<td><div>".bytes + route.overlap.join(", ").html_escaped() + "</div>" + settings + "</td>"
}

spec fn plain_text(text: [u8]) -> [u8] {
  opaque
  "<td>".bytes + text.html_escaped() + "</td>"
}

spec fn headings_text() -> [u8] {
  opaque
  "<th>Route</th><th>From</th><th>To</th><th>Over</th><th>Set</th><th>Overlap</th>".bytes
    + "<th>Turn away</th><th>Also moves</th><th>Keep at stop</th>"
    + "<th>No protection from</th><th>Locks out</th>"
}

// A row has every field of the control file's route, in the order of those headings.
spec fn row_text(route: Entry) -> [u8] {
  opaque
  "<tr><td><b>".bytes
    + signed_decimal(route.number)
    + "</b></td>"
    + plain_text(route.from)
    + plain_text(route.to)
    + plain_text(route.track.join(", "))
    + settings_text(route.switches)
    + overlap_text(route)
    + settings_text(route.flank_switches)
    + settings_text(route.also_moves)
    + plain_text(route.signals_at_stop.join(", "))
    + plain_text(route.unprotected_from.join(", "))
    + plain_text(route.locks_out.map(number => signed_decimal(number)).join(", "))
    + "</tr>\n"
}

spec fn numbered_row_text(routes: [Entry], number: Int) -> [u8] {
  route = routes.get(number - 1) else return []
  row_text(route)
}

spec fn table_text(routes: [Entry], numbers: [Int]) -> [u8] {
  opaque
  if numbers.size == 0 { return "<p>None.</p>\n".bytes }
  "<table>\n<thead><tr>".bytes
    + headings_text()
    + "</tr></thead>\n"
    + numbers.flat_map(number => numbered_row_text(routes, number))
    + "</table>\n"
}

spec fn short_row_text(route: Entry) -> [u8] {
  opaque
  "<tr><td><b>".bytes
    + signed_decimal(route.number)
    + "</b></td>"
    + plain_text(route.from)
    + plain_text(route.to)
    + "</tr>\n"
}

spec fn numbered_short_row_text(routes: [Entry], number: Int) -> [u8] {
  route = routes.get(number - 1) else return []
  short_row_text(route)
}

spec fn short_table_text(routes: [Entry], numbers: [Int]) -> [u8] {
  opaque
  if numbers.size == 0 { return "<p>None.</p>\n".bytes }
  "<table>\n<thead><tr><th>Route</th><th>From</th><th>To</th></tr></thead>\n".bytes
    + numbers.flat_map(number => numbered_short_row_text(routes, number))
    + "</table>\n"
}

// The number is under "Locks out" in the row of one of the `shown` routes.
spec fn is_locked_out(routes: [Entry], shown: [Int], number: Int) -> Bool {
  any each in shown {
    routes.get(each - 1) is some(route) and route.locks_out.has(number)
  }
}

spec fn third_table_numbers(routes: [Entry], station: StationRoutes) -> [Int] {
  shown = station.own_routes + station.other_routes
  range_list(1, routes.size + 1)
    .filter(number => is_locked_out(routes, shown, number) and not shown.has(number))
}

// Nobody has to leave their card to look up a number: one of its tables has that route's row.
pub proof fn every_number_has_a_row(
  plan: Plan,
  table: RouteTable,
  listing: Listing,
  id: Int,
  number: Int,
) {
  require lists_table(plan, table, listing) and 0 <= id < listing.stations.size

  spec station = listing.stations[id]
  spec shown = station.own_routes + station.other_routes

  require is_locked_out(listing.routes, shown, number)

  claim (shown + third_table_numbers(listing.routes, station)).has(number)
  claim listing.routes.get(number - 1) is some(route) and route.number == number

  prove range_list(1, listing.routes.size + 1)[number - 1] == number
}

spec fn title_text(station: StationRoutes) -> [u8] {
  opaque
  title = station.title.bytes.html_escaped()
  if station.title == station.name { return title }
  title + " (" + station.name.bytes.html_escaped() + ")"
}

spec fn edition_text(edition: [u8]) -> [u8] {
  opaque
  "<p>Edition <b>".bytes
    + edition.html_escaped()
    + "</b>. Use this card only with a control file of that edition.</p>\n"
}

spec fn own_routes_text(listing: Listing, station: StationRoutes) -> [u8] {
  opaque
  "<h2>Routes from your signals</h2>\n".bytes + table_text(listing.routes, station.own_routes)
}

spec fn other_routes_text(listing: Listing, station: StationRoutes) -> [u8] {
  opaque
  "<h2>Other stations&#39; routes that need your switches or signals</h2>\n".bytes
    + table_text(listing.routes, station.other_routes)
}

spec fn locked_out_routes_text(listing: Listing, station: StationRoutes) -> [u8] {
  opaque
  "<h2>Other routes that these lock out</h2>\n".bytes
    + short_table_text(listing.routes, third_table_numbers(listing.routes, station))
}

spec fn card_text(listing: Listing, station: StationRoutes) -> [u8] {
  opaque
  "<section>\n<h1>".bytes
    + title_text(station)
    + "</h1>\n"
    + edition_text(listing.edition)
    + own_routes_text(listing, station)
    + other_routes_text(listing, station)
    + locked_out_routes_text(listing, station)
    + "</section>\n"
}

// The page has a card for each station, and no settings but those on the cards.
pub spec fn page_text(listing: Listing) -> [u8] {
  opaque
  "<!doctype html>\n<html lang=\"en\">\n<meta charset=\"utf-8\">\n<title>Route cards, edition ".bytes
    + listing.edition.bytes.html_escaped()
    + "</title>\n"
    + style.text()
    + listing.stations.flat_map(station => card_text(listing, station))
    + "</html>\n"
}
