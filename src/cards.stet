// The operators' cards: one web page, which prints each station's card on a sheet of its own.
import markup
import ./listing { Entry, Listing, NamedSetting, StationRoutes }

const style: Html = embed "card_style.html"

const headings = [
  "Route",
  "From",
  "To",
  "Over",
  "Set",
  "Turn away",
  "Keep at stop",
  "No protection from",
  "Locks out",
]

fn settings_cell(settings: [NamedSetting]) -> Html {
  var lines = List<Html>()
  for setting in settings {
    lines.push("<div>{setting.switch} <b>{setting.position.name}</b></div>")
  }

  "<td>{lines}</td>"
}

fn list_cell(items: [Text]) -> Html { "<td>{items.join(", ")}</td>" }

fn route_row(route: Entry) -> Html {
  cells: List<Html> = [
    "<td><b>{route.number}</b></td>",
    "<td>{route.from}</td>",
    "<td>{route.to}</td>",
    list_cell(route.track),
    settings_cell(route.switches),
    settings_cell(route.flank_switches),
    list_cell(route.signals_at_stop),
    list_cell(route.unprotected_from),
    list_cell(route.locks_out.map(number => "{number}")),
  ]
  "<tr>{cells}</tr>\n"
}

fn route_list(listing: Listing, title: Str, numbers: [Int]) -> Html {
  if numbers.is_empty() { return "<h2>{title}</h2>\n<p>None.</p>\n" }

  var heading_cells = List<Html>()
  for heading in headings { heading_cells.push("<th>{heading}</th>") }
  rows = numbers.map(number => route_row(listing.route(number)))
  "<h2>{title}</h2>\n<table>\n<thead><tr>{heading_cells}</tr></thead>\n{rows}</table>\n"
}

fn card(listing: Listing, station: StationRoutes) -> Html {
  name_note = if station.title == station.name { "" } else { " ({station.name})" }
  own = route_list(listing, "Routes from your signals", station.own_routes)
  others = route_list(
    listing,
    "Other stations' routes that need your switches or signals",
    station.other_routes,
  )
  """
    <section>
    <h1>{station.title}{name_note}</h1>
    <p>Edition <b>{listing.edition}</b>. Use this card only with a control file of that edition.</p>
    {own}{others}</section>

    """
}

pub fn render(listing: Listing) -> Html {
  cards = listing.stations.map(station => card(listing, station))
  """
    <!doctype html>
    <html lang="en">
    <meta charset="utf-8">
    <title>Route cards, edition {listing.edition}</title>
    {style}{cards}</html>

    """
}
