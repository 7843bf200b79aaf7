// Reads the page of cards back for the tests, as an operator would.

// The text in each of a row's cells, by the heading of its column.
pub type Row = Map<Text, Text>

pub data Table { html: Text, title: Text, headings: List<Text>, rows: List<Row> }
pub data Card { html: Text, title: Text, own: Table, others: Table, locked_out: Table }

// Returns the rows that have all of their route's fields.
pub fn Card.full_rows(self) -> List<Row> { @own.rows + @others.rows }

pub fn Card.all_rows(self) -> List<Row> { @full_rows() + @locked_out.rows }

// Returns the cells under these headings, as in "2 | Alt/A".
pub fn cells(row: Row, headings: [Text]) -> Text {
  headings.map(heading => copy row[heading]).join(" | ")
}

pub fn read_cards(page: Str) -> List<Card> {
  elements(page, "section").map(html => {
    [own, others, locked_out] = html.split_text("<h2>").list()[1..].map(part => read_table(part))
      else panic("a card has three tables")
    Card { html, title: elements(html, "h1")[0], own, others, locked_out }
  })
}

// `html` begins with the table's title.
fn read_table(html: Str) -> Table {
  headings = elements(html, "th")
  rows = elements(html, "tr").filter(row => row.contains("<td>")).map(row => {
    texts = elements(row, "td").map(cell => text_in(cell))
    expect texts.size == headings.size
    Map.of_pairs(List.filled_by(texts.size, column => (copy headings[column], copy texts[column])))
  })

  Table { html, title: html.cut_text("</h2>").0, headings, rows }
}

// Returns what's inside each element with this tag.
fn elements(html: Str, tag: Str) -> List<Text> {
  html.split_text("<{tag}>").list()[1..].map(rest => copy rest.cut_text("</{tag}>").0)
}

// Puts commas between a cell's lines.
fn text_in(cell: Str) -> Text {
  cell
    .replace("</div><div>", ", ")
    .replace("<div>", "")
    .replace("</div>", "")
    .replace("<b>", "")
    .replace("</b>", "")
}
