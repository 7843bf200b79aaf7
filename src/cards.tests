import json
import ./conflicts { RouteTable }
import ./layouts { random_plan }
import ./plan { Plan }
import ./plan_file
import ./routes

fn listing_of(plan: Plan) -> Listing { Listing(plan, RouteTable(routes.all_routes(plan))) }

// Returns what's inside each element with this tag.
fn elements(html: Str, tag: Str) -> List<Text> {
  html.split_text("<{tag}>").list()[1..].map(rest => copy rest.cut_text("</{tag}>").0)
}

// Returns the text in each cell of each route's row, as an operator reads it.
fn rows_in(html: Str) -> List<List<Text>> {
  rows = elements(html, "tr").map(row => {
    elements(row, "td").map(cell => {
      cell
        .replace("</div><div>", ", ")
        .replace("<div>", "")
        .replace("</div>", "")
        .replace("<b>", "")
        .replace("</b>", "")
    })
  })

  rows.filter(cells => not cells.is_empty())
}

// Returns the row that a card should have for one of the control file's routes.
fn row_for(route: json.Node) -> List<Text> {
  var cells: List<Text> = ["{route.at("number").int()}"]
  for key in ["from", "to"] { cells.push(route.at(key).text()) }
  for key in ["track", "switches", "flank_switches", "signals_at_stop", "unprotected_from"] {
    var items = List<Text>()
    for item in route.at(key).items() {
      is_setting = key.ends_with("switches")
      items.push(
        if is_setting {
          "{item.at("switch").text()} {item.at("position").text()}"
        } else {
          item.text()
        }
      )
    }

    cells.push(items.join(", "))
  }

  cells.push(route.at("locks_out").items().map(number => "{number.int()}").join(", "))
  cells
}

test "each card has the control file's settings for every route that concerns it" (seed: u64) {
  listing = listing_of(random_plan(seed))
  control = json.parse(listing.control_file())
  rows = control.at("routes").items().map(route => row_for(route))

  cards = elements(render(listing).text(), "section")
  expect cards.size == 2
  for index, station in ["Alt/", "Berg/"] {
    expect cards[index].contains("Edition <b>{control.at("edition").text()}</b>")

    own = rows.filter(row => row[1].starts_with(station))
    others = rows.filter(row => not own.has(row) and row[4..7].any(cell => cell.contains(station)))
    (top, bottom) = cards[index].cut_text("Other stations")
    expect rows_in(top) == own
    expect rows_in(bottom else "") == others
  }
}

const junction = """
  station Alt <Alt> & Neu
  signal A B
  switch W
  buffer P Q
  connect P.a A.in
  connect A.out W.tip
  connect W.straight B.in
  connect B.out Q.a

  station Süd
  switch W
  buffer P Q
  connect W.branch Alt/W.branch
  connect W.tip P.a
  connect W.straight Q.a
  """

test "a route is also on the card of the station whose switch it turns away" {
  cards = elements(render(listing_of(plan_file.parse(junction))).text(), "section")
  row: List<Text> = ["1", "Alt/A", "Alt/B", "Alt/W", "Alt/W straight", "Süd/W straight", "", "", ""]
  expect cards.map(card => rows_in(card)) == [[row], [row]]
  expect cards.map(card => elements(card, "h1")[0]) == ["&lt;Alt&gt; &amp; Neu (Alt)", "Süd"]
}
