import json
import ./acceptance { all_routes }
import ./conflicts { RouteTable }
import ./layouts { crossover, exhibition, two_junctions, without_exit_signals }
import ./plan { Plan }
import ./plan_file
import ./railway_model as model
import ./random_layouts {
  address_lines, in_one_station, random_plan_with_overlaps, random_text_with_overlaps,
  shared_addresses_that_fit, unshared_addresses,
}

fn listing_of(plan: Plan) -> Listing { Listing(plan, RouteTable(all_routes(plan))) }

// Returns what's inside each element with this tag.
fn elements(html: Str, tag: Str) -> List<Text> {
  html.split_text("<{tag}>").list()[1..].map(rest => copy rest.cut_text("</{tag}>").0)
}

// Returns each of a card's tables, with its heading.
fn tables_in(card: Str) -> List<Text> {
  card.split_text("<h2>").list()[1..].map(table => copy table)
}

// Returns the text in each cell of each route's row, as an operator reads it.
fn rows_in(html: Str) -> List<List<Text>> {
  rows = elements(html, "tr").map(row => {
    elements(row, "td").map(cell => {
      cell
        .replace("</div><div>", ", ")
        .replace("<div>", "")
        .replace("</div>", "")
        .replace("<b>", "")
        .replace("</b>", "")
    })
  })

  rows.filter(cells => not cells.is_empty())
}

// Returns the names or the settings in one of a route's lists.
fn items_in(route: json.Node, key: Str) -> List<Text> {
  route.at(key).items().map(item => {
    if key.ends_with("switches") or key == "also_moves" {
      address: Text = if item.at("address").opt_int() is some(number) { " ({number})" } else { "" }
      "{item.at("switch").text()} {item.at("position").text()}{address}"
    } else {
      copy item.text()
    }
  })
}

// Returns the row that a card should have for one of the control file's routes.
fn row_for(route: json.Node) -> List<Text> {
  var cells: List<Text> = ["{route.at("number").int()}"]
  for key in ["from", "to"] { cells.push(route.at(key).text()) }
  for key in ["track", "switches"] { cells.push(items_in(route, key).join(", ")) }
  cells.push((items_in(route, "overlap") + items_in(route, "overlap_switches")).join(", "))
  for key in ["flank_switches", "also_moves", "signals_at_stop", "unprotected_from"] {
    cells.push(items_in(route, key).join(", "))
  }

  cells.push(route.at("locks_out").items().map(number => "{number.int()}").join(", "))
  cells
}

test "each card has the control file's settings for every route that concerns it" (seed: u64) {
  text = random_text_with_overlaps(seed)
  drawn = plan_file.parse(text)
  addresses = each(unshared_addresses(drawn, seed), shared_addresses_that_fit(drawn, seed))
  listing = listing_of(plan_file.parse("{text}{address_lines(addresses)}"))
  control = json.parse(listing.control_file())
  rows = control.at("routes").items().map(route => row_for(route))

  cards = elements(render(listing).text(), "section")
  expect cards.size == 2
  for index, station in ["Alt/", "Berg/"] {
    expect cards[index].contains("Edition <b>{control.at("edition").text()}</b>")

    own = rows.filter(row => row[1].starts_with(station))
    needs = ["switches", "overlap_switches", "flank_switches", "signals_at_stop"]
    others = control.at("routes")
      .items()
      .filter(
        route => needs.any(key => items_in(route, key).any(item => item.starts_with(station)))
      )
      .map(route => row_for(route))
      .filter(row => not own.has(row))
    expect tables_in(cards[index])[..2].map(table => rows_in(table)) == [own, others]
  }
}

test "each number on a card has one row there, with the control file's signals" (seed: u64) {
  listing = listing_of(random_plan_with_overlaps(seed))
  signals =
    json.parse(listing.control_file()).at("routes").items().map(route => copy row_for(route)[..3])
  for card in elements(render(listing).text(), "section") {
    [own, others, third] = tables_in(card) else panic("a card has three tables")
    full_rows = rows_in(own) + rows_in(others)
    shown = full_rows.map(row => copy row[0])
    locked_out = full_rows.flat_map(row => row[10].split_text(", ").map(number => copy number))
    expect rows_in(third) == signals.filter(row => locked_out.has(row[0]) and not shown.has(row[0]))
    expect third.contains("<p>None.</p>") == rows_in(third).is_empty()

    for number in shown + locked_out.filter(number => number != "") {
      rows = rows_in(card).filter(row => row[0] == number).map(row => copy row[..3])
      expect rows == signals.filter(row => row[0] == number) and rows.size == 1
    }
  }
}

test "the example's cards end with the other routes that theirs lock out" {
  cards = elements(render(listing_of(plan_file.parse(exhibition))).text(), "section")
  for card in cards {
    expect elements(card, "h2").last() == "Other routes that these lock out"
    expect elements(tables_in(card)[2], "th") == ["Route", "From", "To"]
  }

  expect cards.map(card => rows_in(tables_in(card)[2]).map(row => row.join(" ")).join(", ")) == [
    "8 Alt/P1 Wald/Z, 9 Alt/P2 Wald/Z",
    "1 Wald/N Alt/A, 12 Berg/P1 Alt/F, 13 Berg/P2 Alt/F",
    "6 Alt/N1 Berg/A, 7 Alt/N2 Berg/A",
  ]
}

const junction = """
  station Alt <Alt> & Neu
  signal A B
  switch W
  buffer P Q
  connect P.a A.in
  connect A.out W.tip
  connect W.straight B.in
  connect B.out Q.a

  station Süd
  switch W
  buffer P Q
  connect W.branch Alt/W.branch
  connect W.tip P.a
  connect W.straight Q.a
  """

test "a route is also on the card of the station whose switch it turns away" {
  cards = elements(render(listing_of(plan_file.parse(junction))).text(), "section")
  row: List<Text> = [
    "1", "Alt/A", "Alt/B", "Alt/W", "Alt/W straight", "", "Süd/W straight", "", "", "", "",
  ]
  expect cards.map(card => rows_in(card)) == [[row], [row]]
  expect cards.all(card => card.ends_with("these lock out</h2>\n<p>None.</p>\n"))
  expect cards.map(card => elements(card, "h1")[0]) == ["&lt;Alt&gt; &amp; Neu (Alt)", "Süd"]
}

test "a route is also on the card of the station whose switch it sets for its overlap" {
  cards = elements(render(listing_of(plan_file.parse(two_junctions))).text(), "section")
  for table in [tables_in(cards[0])[0], tables_in(cards[1])[1]] {
    expect elements(table, "th")[4..8] == ["Set", "Overlap", "Turn away", "Also moves"]
    expect rows_in(table)[0][..6]
      == ["1", "Nord/A1", "Nord/N1", "Nord/G1", "", "Nord/W1, Ost/W2, Ost/W2 straight"]
  }
}

test "an address follows the position, and a switch without one has no parentheses" {
  page = render(listing_of(plan_file.parse("{crossover}address W1 017"))).text()
  expect rows_in(page).map(row => "{row[4]} | {row[6]}") == [
    "Au/W1 straight (17) | Au/W2 straight",
    "Au/W1 branch (17), Au/W2 branch | ",
    "Au/W2 straight | Au/W1 straight (17)",
  ]
}

test "a setting for an overlap has its address too" {
  page = render(listing_of(plan_file.parse("{two_junctions}\naddress W2 2048"))).text()
  expect rows_in(page)[0][5] == "Nord/W1, Ost/W2, Ost/W2 straight (2048)"
}

// Altstadt has no N1 and N2, so route 4 turns W3 away, and that command throws the trap W4 too.
test "a route that opens a trap switch says so" {
  listing = listing_of(plan_file.parse(without_exit_signals()))
  rows = rows_in(render(listing).text()).filter(row => row[..3] == ["4", "Alt/F", "Alt/P1"])
  expect rows[0][6..8] == ["Alt/W3 branch (13)", "Alt/W4 branch (13)"]
}

test "each switch that a route throws is in the control file, and on its own station's card" (
  seed: u64,
) {
  drawn = random_text_with_overlaps(seed)
  text = each(copy drawn, in_one_station(drawn))
  addresses = shared_addresses_that_fit(plan_file.parse(text), seed)
  plan = plan_file.parse("{text}{address_lines(addresses)}")
  listing = listing_of(plan)
  cards = elements(render(listing).text(), "section")
  for index, route in all_routes(plan) {
    entry = json.encode(listing.routes[index])
    thrown = model.throw(plan, addresses, route.settings())
    for switch, leg in thrown {
      name = plan.full_name(switch)
      expect entry.contains("\{\"switch\":\"{name}\",\"position\":\"{leg.word}\"")

      tables = tables_in(cards[Int(plan.pieces[switch].station)])
      rows = rows_in(tables[0]) + rows_in(tables[1])
      expect rows.any(
        row => row[0] == "{index + 1}" and row.join("|").contains("{name} {leg.word}")
      )
    }
  }
}

test "an overlap lists a signal that it passes, so that its route can be told from the other" {
  listing = listing_of(plan_file.parse("{exhibition}overlap Alt/N1 Alt/W2.tip Alt/F.in\n"))
  expect listing.routes[1..3].map(route => route.overlap.join(", ")) == ["Alt/W2", "Alt/W2, Alt/F"]

  card = elements(render(listing).text(), "section")[1]
  expect rows_in(card)[..2].map(row => row[..6].join(" | ")) == [
    "2 | Alt/A | Alt/N1 | Alt/W1, Alt/G1 | Alt/W1 straight (11) | Alt/W2",
    "3 | Alt/A | Alt/N1 | Alt/W1, Alt/G1 | Alt/W1 straight (11) | Alt/W2, Alt/F",
  ]
}

test "no two routes look the same, apart from their numbers and what they lock out" (seed: u64) {
  listing = listing_of(random_plan_with_overlaps(seed))
  entries = listing.routes.map(route => json.encode(Entry { ..route, number: 0, locks_out: [] }))
  expect Set.of(entries).size == entries.size

  for card in elements(render(listing).text(), "section") {
    tables = tables_in(card)
    rows = (rows_in(tables[0]) + rows_in(tables[1])).map(row => row[1..row.size - 1].join("|"))
    expect Set.of(rows).size == rows.size
  }
}
