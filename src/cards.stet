// The operators' cards: one web page, which prints each station's card on a sheet of its own.
part card_text

import markup
import ./conflicts { RouteTable }
import ./listing { Entry, Listing, NamedSetting, StationRoutes, lists_table }
import ./plan { Plan }

const style: Html = embed "card_style.html"

fn joined(parts: [Html]) -> Html {
  claim result.text() == parts.flat_map(part => part.text().bytes)

  "{parts}"
}

fn setting_line(setting: NamedSetting) -> Html {
  claim result.text() == setting_text(setting)

  address: Html = if setting.address is some(number) { " ({number})" } else { "" }
  "<div>{setting.switch} <b>{setting.position.name}</b>{address}</div>"
}

fn setting_lines(settings: [NamedSetting]) -> Html {
  claim result.text() == settings.flat_map(setting => setting_text(setting))

  lines = settings.map(setting => setting_line(setting))
  proof flat_map_same(lines, line => line.text().bytes, settings, setting => setting_text(setting))
  joined(lines)
}

fn settings_cell(settings: [NamedSetting]) -> Html {
  claim result.text() == settings_text(settings)

  "<td>{setting_lines(settings)}</td>"
}

fn overlap_cell(route: Entry) -> Html {
  claim result.text() == overlap_text(route)

  track: Html = if route.overlap.is_empty() { "" } else { "<div>{route.overlap.join(", ")}</div>" }
  "<td>{track}{setting_lines(route.overlap_switches)}</td>"
}

fn plain_cell(text: Str) -> Html {
  claim result.text() == plain_text(text)

  "<td>{text}</td>"
}

fn numbers_cell(numbers: [Int]) -> Html {
  claim result.text() == plain_text(numbers.map(number => signed_decimal(number)).join(", "))

  plain_cell(numbers.map(number => "{number}").join(", "))
}

fn route_row(route: Entry) -> Html {
  claim result.text() == row_text(route)

  cells: List<Html> = [
    plain_cell(route.from),
    plain_cell(route.to),
    plain_cell(route.track.join(", ")),
    settings_cell(route.switches),
    overlap_cell(route),
    settings_cell(route.flank_switches),
    settings_cell(route.also_moves),
    plain_cell(route.signals_at_stop.join(", ")),
    plain_cell(route.unprotected_from.join(", ")),
    numbers_cell(route.locks_out),
  ]
  "<tr><td><b>{route.number}</b></td>{joined(cells)}</tr>\n"
}

fn heading_cells() -> Html {
  claim result.text() == headings_text()

  route: Html = "<th>Route</th><th>From</th><th>To</th><th>Over</th>"
  settings: Html = "<th>Set</th><th>Overlap</th><th>Turn away</th><th>Also moves</th>"
  "{route}{settings}<th>Keep at stop</th><th>No protection from</th><th>Locks out</th>"
}

fn route_table(listing: Listing, numbers: [Int]) -> Html {
  claim result.text() == table_text(listing.routes, numbers)

  if numbers.is_empty() { return "<p>None.</p>\n" }

  rows = numbers.map(number => route_row(listing.route(number)))
  proof flat_map_same(
    rows,
    row => row.text().bytes,
    numbers,
    number => numbered_row_text(listing.routes, number),
  )
  "<table>\n<thead><tr>{heading_cells()}</tr></thead>\n{joined(rows)}</table>\n"
}

fn short_row(route: Entry) -> Html {
  claim result.text() == short_row_text(route)

  "<tr><td><b>{route.number}</b></td>{plain_cell(route.from)}{plain_cell(route.to)}</tr>\n"
}

fn short_table(listing: Listing, numbers: [Int]) -> Html {
  claim result.text() == short_table_text(listing.routes, numbers)

  if numbers.is_empty() { return "<p>None.</p>\n" }

  rows = numbers.map(number => short_row(listing.route(number)))
  proof flat_map_same(
    rows,
    row => row.text().bytes,
    numbers,
    number => numbered_short_row_text(listing.routes, number),
  )
  headings: Html = "<th>Route</th><th>From</th><th>To</th>"
  "<table>\n<thead><tr>{headings}</tr></thead>\n{joined(rows)}</table>\n"
}

// Returns the routes that the card's first two tables lock out and have no row for, in order.
fn locked_out_numbers(listing: Listing, station: StationRoutes) -> List<Int> {
  claim result == third_table_numbers(listing.routes, station)

  shown = station.own_routes + station.other_routes
  var locked_out = Set<Int>()
  for at, number in shown {
    invariant every other: Int {
      locked_out.has(other) == is_locked_out(listing.routes, shown[..at], other)
    }

    locked_out.extend(listing.route(number).locks_out)
  }

  numbers = List.filled_by(listing.routes.size, row => row + 1)
  prove numbers == range_list(1, listing.routes.size + 1)
  numbers.filter(number => locked_out.has(number) and not shown.has(number))
}

fn card_title(station: StationRoutes) -> Html {
  claim result.text() == title_text(station)

  if station.title == station.name { "{station.title}" } else { "{station.title} ({station.name})" }
}

fn edition_note(edition: Str) -> Html {
  claim result.text() == edition_text(edition)

  "<p>Edition <b>{edition}</b>. Use this card only with a control file of that edition.</p>\n"
}

fn own_routes(listing: Listing, station: StationRoutes) -> Html {
  claim result.text() == own_routes_text(listing, station)

  "<h2>Routes from your signals</h2>\n{route_table(listing, station.own_routes)}"
}

fn other_routes(listing: Listing, station: StationRoutes) -> Html {
  claim result.text() == other_routes_text(listing, station)

  table = route_table(listing, station.other_routes)
  "<h2>Other stations&#39; routes that need your switches or signals</h2>\n{table}"
}

fn locked_out_routes(listing: Listing, station: StationRoutes) -> Html {
  claim result.text() == locked_out_routes_text(listing, station)

  table = short_table(listing, locked_out_numbers(listing, station))
  "<h2>Other routes that these lock out</h2>\n{table}"
}

fn card(listing: Listing, station: StationRoutes) -> Html {
  claim result.text() == card_text(listing, station)

  title = card_title(station)
  note = edition_note(listing.edition)
  own = own_routes(listing, station)
  others = other_routes(listing, station)
  locked_out = locked_out_routes(listing, station)
  "<section>\n<h1>{title}</h1>\n{note}{own}{others}{locked_out}</section>\n"
}

pub fn render(listing: Listing) -> Html {
  claim result.text() == page_text(listing)

  cards = listing.stations.map(station => card(listing, station))
  proof flat_map_same(
    cards,
    each => each.text().bytes,
    listing.stations,
    station => card_text(listing, station),
  )
  """
    <!doctype html>
    <html lang="en">
    <meta charset="utf-8">
    <title>Route cards, edition {listing.edition}</title>
    {style}{joined(cards)}</html>

    """
}
