// Plans that were drawn by hand for the tests.
import ./plan { Plan }
import ./plan_file

pub const exhibition: Str = embed "../examples/exhibition.plan"

fn without(keyword: Str, text: Str) -> Text {
  text.lines().filter(line => not line.trim().starts_with(keyword)).join("\n")
}

pub fn without_addresses() -> Text { without("address", exhibition) }
pub fn without_overlaps() -> Text { without("overlap", without_addresses()) }

// The example without addresses, and with the legs of Alt/W4 exchanged, so that it can't share
// W3's address.
pub fn rebuilt() -> Text {
  without_addresses()
    .replace("W4.branch", "W4.straight")
    .replace("W4.straight Trap.a", "W4.branch Trap.a")
}

// The example, with Altstadt's N1 and N2 taken out and the track joined through.
pub fn without_exit_signals() -> Text {
  exhibition
    .replace(" N1 N2 ", " ")
    .replace("N1.in\n  connect N1.out      ", "")
    .replace("N2.in\n  connect N2.out      ", "")
    .replace("  overlap N1 W2.tip\n  overlap N2 W2.tip\n", "")
}

// Makes a plan of one station from its declarations and a list such as "A.out G.a, G.b B.in".
pub fn small_plan(declarations: [Str], joints: Str) -> Plan {
  connections = joints.split(',').map(joint => "connect {joint}")
  plan_file.parse("station S\n{declarations.join("\n")}\n{connections.join("\n")}")
}

// A station on a single line, with entry signals A and F and an exit signal at each track's ends.
//
//                  /- <P2 - G2 - N2> -\
//     West - A> - W1 - <P1 - G1 - N1> - W2 - <F - East
pub fn passing_loop() -> Plan {
  small_plan(
    ["signal A F N1 N2 P1 P2", "switch W1 W2", "section G1 G2", "buffer West East"],
    """
      West.a A.in, A.out W1.tip, W2.tip F.out, F.in East.a,
      W1.straight P1.out, P1.in G1.a, G1.b N1.in, N1.out W2.straight,
      W1.branch P2.out, P2.in G2.a, G2.b N2.in, N2.out W2.branch
      """.replace("\n", " "),
  )
}

// The same, but with a stub beyond N2 and a line beyond F. It has 22 lines.
//
//                                       /- Stub - End
//                  /- <P2 - G2 - N2> - W3 -\
//     West - A> - W1 - <P1 - G1 - N1> ----- W2 - <F - Line - Z> - East
pub const stub_station = """
  station Au
  section G1 G2 Stub Line
  switch W1 W2 W3
  signal A F N1 N2 P1 P2 Z
  buffer West East End
  connect West.a A.in
  connect A.out W1.tip
  connect W1.straight P1.out
  connect P1.in G1.a
  connect G1.b N1.in
  connect N1.out W2.straight
  connect W1.branch P2.out
  connect P2.in G2.a
  connect G2.b N2.in
  connect N2.out W3.tip
  connect W3.straight Stub.a
  connect Stub.b End.a
  connect W3.branch W2.branch
  connect W2.tip F.out
  connect F.in Line.a
  connect Line.b Z.in
  connect Z.out East.a

  """

// One overlap lets trains cross, and the other is for running through.
pub const stub_overlaps = "overlap N2 W3.straight Stub.b\noverlap N2 W3.branch W2.tip F.in\n"

// Two lines join at Nord/W1, and part again at Ost/W2. Both overlaps lead over those switches.
pub const two_junctions = """
  station Nord
  overlap N1 W1.tip Ost/W2.straight
  overlap N2 W1.tip Ost/W2.straight
  section G1 G2
  switch W1
  signal A1 A2 N1 N2
  buffer B1 B2
  connect B1.a A1.in
  connect A1.out G1.a
  connect G1.b N1.in
  connect N1.out W1.straight
  connect B2.a A2.in
  connect A2.out G2.a
  connect G2.b N2.in
  connect N2.out W1.branch
  station Ost
  switch W2
  signal Z1 Z2
  buffer B1 B2
  connect Nord/W1.tip W2.tip
  connect W2.straight Z1.in
  connect Z1.out B1.a
  connect W2.branch Z2.in
  connect Z2.out B2.a
  """

// Two parallel lines with a crossover. It has 16 lines.
//
//     West1 - A> - W1 - G1 - N1> - East1
//                    \
//     West2 - B> ---- W2 - G2 - N2> - East2
pub const crossover = """
  station Au Aumühle
  section G1 G2
  switch W1 W2
  signal A B N1 N2
  buffer West1 West2 East1 East2
  connect West1.a A.in
  connect A.out W1.tip
  connect W1.straight G1.a
  connect G1.b N1.in
  connect N1.out East1.a
  connect West2.a B.in
  connect B.out W2.straight
  connect W1.branch W2.branch
  connect W2.tip G2.a
  connect G2.b N2.in
  connect N2.out East2.a

  """

// The route from A to N1 runs over W1 straight, and now turns W2 away by setting it to its branch.
pub fn uneven_crossover() -> Text {
  crossover
    .replace("W2.straight", "W2.other")
    .replace("W2.branch", "W2.straight")
    .replace("W2.other", "W2.branch")
}

// Two parallel lines, whose routes turn the switch Between away in opposite directions.
//
//     West1 - A> - U - B> - East1
//                   \
//                    Between - Siding
//                   /
//     West2 - C> - V - D> - East2
pub const switch_between_lines = """
  station Au
  signal A B C D
  switch U V Between
  buffer West1 East1 West2 East2 Siding
  connect West1.a A.in
  connect A.out U.tip
  connect U.straight B.in
  connect B.out East1.a
  connect West2.a C.in
  connect C.out V.tip
  connect V.straight D.in
  connect D.out East2.a
  connect U.branch Between.straight
  connect V.branch Between.branch
  connect Between.tip Siding.a
  """

// Its one route runs over both tracks of the crossing, and back to its own signal.
pub const figure_of_eight = """
  station Acht
  signal A
  crossing K
  section Loop
  connect A.out K.a1
  connect K.a2 Loop.a
  connect Loop.b K.b1
  connect K.b2 A.in
  """

// The way from its only signal ends at a buffer.
pub const terminus = """
  station Wald Waldau
  section G1
  signal A
  buffer West Stop
  connect West.a A.in
  connect A.out G1.a
  connect G1.b Stop.a
  """

// The route from A to N turns W2 away, by setting it straight. The next line is the 15th.
pub const ring = """
  station Ring
  section G1 G2 Back
  switch W1 W2
  signal A N
  buffer West Spur
  connect West.a A.in
  connect A.out W1.straight
  connect W1.tip G1.a
  connect G1.b N.in
  connect N.out G2.a
  connect G2.b W2.tip
  connect W2.straight Spur.a
  connect W2.branch Back.a
  connect Back.b W1.branch
  """

// Begins a plan with passing loops. A is declared on line 2, and West is behind it.
pub const feld = "station Feld Feldbahn\nsignal A B\nbuffer West East\nconnect West.a A.in\n"

// Returns the lines for passing loops in a row with no signal, which lead from one end to another.
pub fn loops(from: Str, count: Int, to: Str) -> Text {
  var text = "", end: Text = from
  for n in 1..=count {
    text.add("switch V{n} W{n}\nconnect {end} V{n}.tip\n")
    text.add("connect V{n}.straight W{n}.straight\nconnect V{n}.branch W{n}.branch\n")
    end = "W{n}.tip"
  }

  "{text}connect {end} {to}\n"
}

// Trains can run through the loops from A to B, and from C, which is declared on line 5, to D.
pub fn loops_both_ways(count: Int) -> Text {
  west = "{feld}signal C D\nconnect A.out D.out\n"
  "{west}{loops("D.in", count, "C.out")}connect C.in B.in\nconnect B.out East.a\n"
}

// Trains can run through the loops from A to B, which has this many overlaps.
pub fn loops_with_overlaps(loop_count: Int, overlap_count: Int) -> Text {
  var text = "{feld}{loops("A.out", loop_count, "B.in")}", end: Text = "B.out", exits = ""
  for n in 1..=overlap_count {
    exits.add(" G{n}.b")
    text.add("section G{n}\nconnect {end} G{n}.a\noverlap B{exits}\n")
    end = "G{n}.b"
  }

  "{text}connect {end} East.a\n"
}

// Its one route turns away a switch of another station. The first title needs escaping on a card.
pub const junction = """
  station Alt <Alt> & Neu
  signal A B
  switch W
  buffer P Q
  connect P.a A.in
  connect A.out W.tip
  connect W.straight B.in
  connect B.out Q.a

  station Süd
  switch W
  buffer P Q
  connect W.branch Alt/W.branch
  connect W.tip P.a
  connect W.straight Q.a
  """
