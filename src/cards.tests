import json
import ./acceptance { all_routes }
import ./card_reader { Card, Row, cells, read_cards }
import ./conflicts { RouteTable }
import ./layouts { crossover, exhibition, junction, two_junctions, without_exit_signals }
import ./plan { Plan }
import ./plan_file
import ./railway_model as model
import ./random_layouts {
  address_lines, in_one_station, random_plan_with_overlaps, random_text_with_overlaps,
  shared_addresses_that_fit, unshared_addresses,
}

fn listing_of(plan: Plan) -> Listing { Listing(plan, RouteTable(all_routes(plan))) }

fn cards_of(listing: Listing) -> List<Card> { read_cards(render(listing).text()) }
fn cards_for(plan_text: Str) -> List<Card> { cards_of(listing_of(plan_file.parse(plan_text))) }

const short_headings: List<Text> = ["Route", "From", "To"]

const full_headings: List<Text> = [
  "Route", "From", "To", "Over", "Set", "Overlap", "Turn away", "Also moves", "Keep at stop",
  "No protection from", "Locks out",
]

// Returns the names or the settings in one of a route's lists.
fn items_in(route: json.Node, key: Str) -> List<Text> {
  route.at(key).items().map(item => {
    if key.ends_with("switches") or key == "also_moves" {
      address: Text = if item.at("address").opt_int() is some(number) { " ({number})" } else { "" }
      "{item.at("switch").text()} {item.at("position").text()}{address}"
    } else {
      copy item.text()
    }
  })
}

// Returns the row that a card should have for one of the control file's routes.
fn row_for(route: json.Node) -> Row {
  var row: Row = Map()
  row["Route"] = "{route.at("number").int()}"
  row["From"] = route.at("from").text()
  row["To"] = route.at("to").text()
  row["Over"] = items_in(route, "track").join(", ")
  row["Set"] = items_in(route, "switches").join(", ")
  row["Overlap"] = (items_in(route, "overlap") + items_in(route, "overlap_switches")).join(", ")
  row["Turn away"] = items_in(route, "flank_switches").join(", ")
  row["Also moves"] = items_in(route, "also_moves").join(", ")
  row["Keep at stop"] = items_in(route, "signals_at_stop").join(", ")
  row["No protection from"] = items_in(route, "unprotected_from").join(", ")
  row["Locks out"] = route.at("locks_out").items().map(number => "{number.int()}").join(", ")
  row
}

// Returns each row's number and its two signals.
fn shortened(rows: [Row]) -> List<Text> { rows.map(row => cells(row, short_headings)) }

test "each card has the control file's settings for every route that concerns it" (seed: u64) {
  text = random_text_with_overlaps(seed)
  drawn = plan_file.parse(text)
  addresses = each(unshared_addresses(drawn, seed), shared_addresses_that_fit(drawn, seed))
  listing = listing_of(plan_file.parse("{text}{address_lines(addresses)}"))
  control = json.parse(listing.control_file())
  rows = control.at("routes").items().map(route => row_for(route))

  cards = cards_of(listing)
  expect cards.size == 2
  for index, station in ["Alt/", "Berg/"] {
    card = cards[index]
    expect card.html.contains("Edition <b>{control.at("edition").text()}</b>")

    own = rows.filter(row => row["From"].starts_with(station))
    needs = ["switches", "overlap_switches", "flank_switches", "signals_at_stop"]
    others = control.at("routes")
      .items()
      .filter(
        route => needs.any(key => items_in(route, key).any(item => item.starts_with(station)))
      )
      .map(route => row_for(route))
      .filter(row => not own.has(row))
    expect card.own.rows == own and card.others.rows == others
    for table in [card.own, card.others] {
      expect table.rows.is_empty() or table.headings == full_headings
    }
  }
}

test "each number on a card has one row there, with the control file's signals" (seed: u64) {
  listing = listing_of(random_plan_with_overlaps(seed))
  listed = json.parse(listing.control_file()).at("routes").items().map(route => row_for(route))
  for card in cards_of(listing) {
    shown = card.full_rows().map(row => copy row["Route"])
    locked_out =
      card.full_rows().flat_map(row => row["Locks out"].split_text(", ").map(number => copy number))
    missing = listed.filter(row => locked_out.has(row["Route"]) and not shown.has(row["Route"]))
    expect shortened(card.locked_out.rows) == shortened(missing)
    expect missing.is_empty() or card.locked_out.headings == short_headings
    expect card.locked_out.html.contains("<p>None.</p>") == missing.is_empty()

    for number in shown + locked_out.filter(number => number != "") {
      rows = card.all_rows().filter(row => row["Route"] == number)
      expect rows.size == 1
      expect shortened(rows) == shortened(listed.filter(row => row["Route"] == number))
    }
  }
}

test "the example's cards end with the other routes that theirs lock out" {
  tables = cards_for(exhibition).map(card => copy card.locked_out)
  for table in tables {
    expect table.title == "Other routes that these lock out" and table.headings == short_headings
  }

  expect tables.map(table => shortened(table.rows).join(", ")) == [
    "8 | Alt/P1 | Wald/Z, 9 | Alt/P2 | Wald/Z",
    "1 | Wald/N | Alt/A, 12 | Berg/P1 | Alt/F, 13 | Berg/P2 | Alt/F",
    "6 | Alt/N1 | Berg/A, 7 | Alt/N2 | Berg/A",
  ]
}

test "the example's route 3 has the row that README.md explains" {
  rows = cards_for(exhibition)[1].own.rows.filter(row => row["Route"] == "3")
  expect rows == [
    Map.of_pairs([
      ("Route", "3"),
      ("From", "Alt/A"),
      ("To", "Alt/N2"),
      ("Over", "Alt/W1, Alt/G2, Alt/W3"),
      ("Set", "Alt/W1 branch (11), Alt/W3 straight (13)"),
      ("Overlap", "Alt/W2"),
      ("Turn away", "Alt/W4 straight (13)"),
      ("Also moves", ""),
      ("Keep at stop", "Alt/P1"),
      ("No protection from", ""),
      ("Locks out", "2, 4, 5, 6, 8, 9"),
    ]),
  ]
}

test "a route is also on the card of the station whose switch it turns away" {
  cards = cards_for(junction)
  for card in cards {
    expect card.all_rows().map(row => cells(row, full_headings))
      == ["1 | Alt/A | Alt/B | Alt/W | Alt/W straight |  | Süd/W straight |  |  |  | "]
    expect card.html.ends_with("these lock out</h2>\n<p>None.</p>\n")
  }

  expect cards.map(card => copy card.title) == ["&lt;Alt&gt; &amp; Neu (Alt)", "Süd"]
}

test "a route is also on the card of the station whose switch it sets for its overlap" {
  cards = cards_for(two_junctions)
  for table in [cards[0].own, cards[1].others] {
    expect table.headings == full_headings
    expect cells(table.rows[0], ["Route", "From", "To", "Over", "Set", "Overlap"])
      == "1 | Nord/A1 | Nord/N1 | Nord/G1 |  | Nord/W1, Ost/W2, Ost/W2 straight"
  }
}

test "an address follows the position, and a switch without one has no parentheses" {
  rows = cards_for("{crossover}address W1 017").flat_map(card => card.all_rows())
  expect rows.map(row => cells(row, ["Set", "Turn away"])) == [
    "Au/W1 straight (17) | Au/W2 straight",
    "Au/W1 branch (17), Au/W2 branch | ",
    "Au/W2 straight | Au/W1 straight (17)",
  ]
}

test "a setting for an overlap has its address too" {
  nord = cards_for("{two_junctions}\naddress W2 2048")[0]
  expect nord.own.rows[0]["Overlap"] == "Nord/W1, Ost/W2, Ost/W2 straight (2048)"
}

// Altstadt has no N1 and N2, so route 4 turns W3 away, and that command throws the trap W4 too.
test "a route that opens a trap switch says so" {
  altstadt = cards_for(without_exit_signals())[1]
  rows = altstadt.own.rows.filter(row => cells(row, short_headings) == "4 | Alt/F | Alt/P1")
  expect cells(rows[0], ["Turn away", "Also moves"]) == "Alt/W3 branch (13) | Alt/W4 branch (13)"
}

test "each switch that a route throws is in the control file, and on its own station's card" (
  seed: u64,
) {
  drawn = random_text_with_overlaps(seed)
  text = each(copy drawn, in_one_station(drawn))
  addresses = shared_addresses_that_fit(plan_file.parse(text), seed)
  plan = plan_file.parse("{text}{address_lines(addresses)}")
  listing = listing_of(plan)
  cards = cards_of(listing)
  for index, route in all_routes(plan) {
    entry = json.encode(listing.routes[index])
    thrown = model.throw(plan, addresses, route.settings())
    for switch, leg in thrown {
      name = plan.full_name(switch)
      expect entry.contains("\{\"switch\":\"{name}\",\"position\":\"{leg.word}\"")

      rows = cards[Int(plan.pieces[switch].station)].full_rows()
      expect rows.any(row => {
        row["Route"] == "{index + 1}" and cells(row, full_headings).contains("{name} {leg.word}")
      })
    }
  }
}

test "an overlap lists a signal that it passes, so that its route can be told from the other" {
  listing = listing_of(plan_file.parse("{exhibition}overlap Alt/N1 Alt/W2.tip Alt/F.in\n"))
  expect listing.routes[1..3].map(route => route.overlap.join(", ")) == ["Alt/W2", "Alt/W2, Alt/F"]

  rows = cards_of(listing)[1].own.rows.first_items(2)
  expect rows.map(row => cells(row, ["Route", "From", "To", "Over", "Set", "Overlap"])) == [
    "2 | Alt/A | Alt/N1 | Alt/W1, Alt/G1 | Alt/W1 straight (11) | Alt/W2",
    "3 | Alt/A | Alt/N1 | Alt/W1, Alt/G1 | Alt/W1 straight (11) | Alt/W2, Alt/F",
  ]
}

test "no two routes look the same, apart from their numbers and what they lock out" (seed: u64) {
  listing = listing_of(random_plan_with_overlaps(seed))
  entries = listing.routes.map(route => json.encode(Entry { ..route, number: 0, locks_out: [] }))
  expect Set.of(entries).size == entries.size

  compared = full_headings.filter(heading => heading != "Route" and heading != "Locks out")
  for card in cards_of(listing) {
    rows = card.full_rows().map(row => cells(row, compared))
    expect Set.of(rows).size == rows.size
  }
}
