// These tests run the real main on a simulated machine.
import codec
import json
import random
import sha256
import server/scenarios { CommandResult, read_file, run_command, write_file }
import ./layouts {
  crossover, exhibition, feld, loops, loops_both_ways, loops_with_overlaps, rebuilt, ring,
  stub_overlaps, stub_station, terminus, two_junctions, uneven_crossover, without_addresses,
  without_exit_signals, without_overlaps,
}
import ./listing { NamedSetting }
import ./railway_model as model
import ./random_layouts {
  address_lines, overlap_line, random_overlaps, random_plan_text, random_station,
  random_text_with_overlaps, unshared_addresses,
}

// Starts a simulated machine that has the files plan, which is the example, and rebuilt.
pub fn with_tool(scene: fn()) {
  scenarios.run(
    main,
    autostart: false,
    files: [("plan", exhibition), ("rebuilt", rebuilt())],
    scene,
  )
}

pub fn written(name: Str) -> Text {
  read_file("out/{name}") else panic("the file wasn't written")
}

pub fn results_in(folder: Str) -> List<Text?> {
  ["cards.html", "conflicts.csv", "control.json"].map(name => read_file("{folder}/{name}"))
}

pub fn control_file() -> Listing { json.decode<Listing>(written("control.json")) }

fn spelled(settings: [NamedSetting]) -> List<Text> {
  settings.map(setting => "{setting.switch} {setting.position.name}")
}

// These were worked out by hand from the sketches in the plan.
test "the control file has the example's routes" with scenarios {
  with_tool(() => {
    result = run_command("plan --out out")
    control = control_file()
    expect result == CommandResult { stdout: "Wrote 14 routes, edition {control.edition}.\n" }

    rows = control.routes.map(route => {
      flank = spelled(route.flank_switches) + route.signals_at_stop + route.unprotected_from
      columns = [route.track, spelled(route.switches), flank].map(cells => cells.join(", "))
      "{route.number} {route.from} {route.to} | {columns.join(" | ")} | {route.locks_out}"
    })

    expect rows == [
      "1 Wald/N Alt/A | Wald/Line |  |  | [8, 9]",
      "2 Alt/A Alt/N1 | Alt/W1, Alt/G1 | Alt/W1 straight | Alt/P2 | [3, 4, 5, 7, 8, 9]",
      "3 Alt/A Alt/N2 | Alt/W1, Alt/G2, Alt/W3 | Alt/W1 branch, Alt/W3 straight | Alt/W4 straight, Alt/P1 | [2, 4, 5, 6, 8, 9]",
      "4 Alt/F Alt/P1 | Alt/W2, Alt/G1 | Alt/W2 straight | Alt/N2 | [2, 3, 5, 6, 7, 9]",
      "5 Alt/F Alt/P2 | Alt/W2, Alt/W3, Alt/G2 | Alt/W2 branch, Alt/W3 straight | Alt/W4 straight, Alt/N1 | [2, 3, 4, 6, 7, 8]",
      "6 Alt/N1 Berg/A | Alt/W2, Berg/Line | Alt/W2 straight | Alt/N2 | [3, 4, 5, 7, 12, 13]",
      "7 Alt/N2 Berg/A | Alt/W2, Berg/Line | Alt/W2 branch | Alt/N1 | [2, 4, 5, 6, 12, 13]",
      "8 Alt/P1 Wald/Z | Alt/W1, Wald/Line, Wald/G1 | Alt/W1 straight | Alt/P2 | [1, 2, 3, 5, 9]",
      "9 Alt/P2 Wald/Z | Alt/W1, Wald/Line, Wald/G1 | Alt/W1 branch | Alt/P1 | [1, 2, 3, 4, 8]",
      "10 Berg/A Berg/Z1 | Berg/K, Berg/W1, Berg/G1 | Berg/W1 straight | Berg/Q, Berg/P2, Berg/Dump | [11, 12, 13, 14]",
      "11 Berg/A Berg/Z2 | Berg/K, Berg/W1, Berg/G2 | Berg/W1 branch | Berg/Q, Berg/P1, Berg/Dump | [10, 12, 13, 14]",
      "12 Berg/P1 Alt/F | Berg/W1, Berg/K, Berg/Line | Berg/W1 straight | Berg/P2, Berg/Q, Berg/Dump | [6, 7, 10, 11, 13, 14]",
      "13 Berg/P2 Alt/F | Berg/W1, Berg/K, Berg/Line | Berg/W1 branch | Berg/P1, Berg/Q, Berg/Dump | [6, 7, 10, 11, 12, 14]",
      "14 Berg/Q Berg/R | Berg/K |  | Berg/A, Berg/P1, Berg/P2 | [10, 11, 12, 13]",
    ]
  })
}

test "the example has its edition, and its table has semicolons" with scenarios {
  with_tool(() => {
    expect run_command("plan --out out").stdout == "Wrote 14 routes, edition 8293abc7.\n"
    headings = "route;from;to;1;2;3;4;5;6;7;8;9;10;11;12;13;14"
    first_route = "1;Wald/N;Alt/A;;;;;;;;track;track;;;;;"
    expect written("conflicts.csv").starts_with("\u{feff}{headings}\r\n{first_route}\r\n")
    expect written("conflicts.csv").lines()[2]
      == "2;Alt/A;Alt/N1;;;track;track;overlap;;overlap;track;track;;;;;"
  })
}

test "a route ends with its overlap's track and settings, and what moves along" with scenarios {
  with_tool(() => {
    write_file("plan", "{stub_station}{stub_overlaps}")
    expect run_command("plan --out out")
      == CommandResult { stdout: "Wrote 7 routes, edition e2e8690a.\n" }

    routes = control_file().routes
    expect json.encode(routes[0]).ends_with(`,"overlap":[],"overlap_switches":[],"also_moves":[]}`)
    expect json.encode(routes[2]).ends_with(
      `,"overlap":["Au/W3","Au/W2","Au/F"],"overlap_switches":[{"switch":"Au/W3","position":"branch","address":null}],"also_moves":[]}`
    )
  })
}

test "the example with a second overlap at N1 has its edition" with scenarios {
  with_tool(() => {
    write_file("plan", "{exhibition}overlap Alt/N1 Alt/W2.tip Alt/F.in\n")
    expect run_command("plan --out out")
      == CommandResult { stdout: "Wrote 15 routes, edition 1e27952d.\n" }
  })
}

test "two overlaps may share track, but their settings lock out a route that goes on"
    with scenarios {
  with_tool(() => {
    write_file("plan", two_junctions)
    expect run_command("plan --out out")
      == CommandResult { stdout: "Wrote 6 routes, edition a813ed6d.\n" }
    expect written("conflicts.csv").lines()[1] == "1;Nord/A1;Nord/N1;;;;switch;overlap;overlap"
  })
}

test "each setting ends with its switch's address, or with null" with scenarios {
  with_tool(() => {
    write_file("plan", "address Au/W3 2048\naddress Au/W1 001\n{stub_station}{stub_overlaps}")
    expect run_command("plan --out out")
      == CommandResult { stdout: "Wrote 7 routes, edition 404c7c03.\n" }

    control = written("control.json").words().list().join("")
    expect control.contains(`"switches":[{"switch":"Au/W1","position":"branch","address":1}]`)
    expect control.contains(`"switches":[{"switch":"Au/W2","position":"straight","address":null}]`)
    expect control.contains(
      `"overlap_switches":[{"switch":"Au/W3","position":"branch","address":2048}]`
    )
  })
}

test "the two switches of a crossover may share an address" with scenarios {
  with_tool(() => {
    write_file("plan", "{crossover}address W1 17\naddress W2 17\n")
    expect run_command("plan --out out")
      == CommandResult { stdout: "Wrote 3 routes, edition d87d7e2b.\n" }
  })
}

test "the control file lists the trap switch that two routes throw open" with scenarios {
  with_tool(() => {
    write_file("plan", without_exit_signals())
    expect run_command("plan --out out")
      == CommandResult { stdout: "Wrote 12 routes, edition 2734a4d0.\n" }

    moved = control_file().routes.flat_map(route => {
      route.also_moves.map(setting => "{route.number} {json.encode(setting)}")
    })

    trap = `{"switch":"Alt/W4","position":"branch","address":13}`
    expect moved == ["2 {trap}", "4 {trap}"]
  })
}

test "addresses that aren't shared go on their settings, and change nothing else" (seed: u64)
    with scenarios {
  text = random_text_with_overlaps(seed)
  addresses = unshared_addresses(plan_file.parse(text), seed)
  with_tool(() => {
    write_file("plan", text)
    exit_code = run_command("plan --out out").exit_code
    write_file("plan", "{address_lines(addresses)}{text}")
    expect run_command("plan --out new").exit_code == exit_code
    control = read_file("new/control.json") else return

    var expected = control_file().routes
    for edit route in expected {
      give_addresses(edit route.switches, addresses)
      give_addresses(edit route.flank_switches, addresses)
      give_addresses(edit route.overlap_switches, addresses)
    }

    expect json.decode<Listing>(control).routes == expected
    expect read_file("new/conflicts.csv") == written("conflicts.csv")
  })
}

fn give_addresses(edit settings: [NamedSetting], addresses: Map<Text, Int>) {
  for edit setting in settings {
    if addresses.get(setting.switch) is some(address) { setting.address = address }
  }
}

fn edition_of(plan_text: Str) -> Text {
  write_file("plan", plan_text)
  expect run_command("plan --out out").exit_code == 0
  control_file().edition
}

test "the edition changes with a setting, an overlap or an address, but not with a comment"
    with scenarios {
  with_tool(() => {
    edition = edition_of(exhibition)
    expect edition_of("# A remark\n{exhibition}") == edition
    expect edition_of(exhibition.replace("address W1 21", "address W1 22")) != edition
    expect edition_of(without_addresses()) == "37104135"
    expect edition_of(rebuilt()) != "37104135"
    expect edition_of(without_overlaps()) == "7ab35c47"
  })
}

test "a plan whose lines end in CR alone has the same routes" with scenarios {
  with_tool(() => {
    edition = edition_of(exhibition)
    expect edition_of(exhibition.replace("\n", "\r")) == edition
  })
}

fn refusal_for(mistakes: [Text]) -> CommandResult {
  count: Text = if mistakes.size == 1 { "1 mistake" } else { "{mistakes.size} mistakes" }
  summary = "signalbox: the plan has {count}, so nothing was written"
  CommandResult { exit_code: 1, stderr: "{mistakes.join("\n")}\n{summary}\n" }
}

fn too_many_at(line: Int, signal: Str) -> Text {
  "line {line}: more than 256 routes begin at {signal}, so a signal is probably missing or reversed"
}

test "a plan with mistakes writes nothing" with scenarios {
  with_tool(() => {
    write_file("plan", "station Alt\nsignal A\nbuffer P\nconnect P.a A.in\n")
    expect run_command("plan --out out")
      == refusal_for(["line 2: Alt/A.out isn't connected; if the track stops there, add a buffer"])

    expect read_file("out/control.json") is none
  })
}

test "a word that's quoted in a mistake can't control the terminal" with scenarios {
  with_tool(() => {
    write_file("plan", "süd\u{1b}[8m\n")
    stderr = run_command("plan --out out").stderr
    expect stderr.contains("not with 'süd") and not stderr.contains("\u{1b}")
  })
}

test "a plan that can't be read, and a folder that can't be written" with scenarios {
  with_tool(() => {
    expect run_command("missing --out out")
      == CommandResult { exit_code: 2, stderr: "signalbox: \"missing\": no such file or folder\n" }

    write_file("latin1", [0x53, 0xfc, 0x64])
    expect run_command("latin1 --out out").exit_code == 2
    expect run_command("plan").exit_code == 2
    expect run_command("plan --out latin1").exit_code == 3
  })
}

test "a plan with mistakes leaves the results of an earlier run as they were" with scenarios {
  with_tool(() => {
    expect run_command("plan --out out").exit_code == 0
    before = results_in("out")

    write_file("plan", exhibition.replace("connect Alt/F.in    Berg/Line.a", ""))
    expect run_command("plan --out out").exit_code == 1
    expect results_in("out") == before
  })
}

const no_routes = CommandResult {
  exit_code: 1,
  stderr: "signalbox: the plan has no routes, so nothing was written\n",
}

test "a plan with no routes is refused, and leaves earlier results as they were" with scenarios {
  with_tool(() => {
    expect run_command("plan --out out").exit_code == 0
    before = results_in("out")

    write_file("plan", each("", "# To be drawn\n", terminus))
    expect run_command("plan --out out") == no_routes
    expect results_in("out") == before
  })
}

test "a drawn plan is refused just if no train can get to a signal" (seed: u64) with scenarios {
  text = random_plan_text(seed)
  count = model.all_drives(plan_file.parse(text)).size
  with_tool(() => {
    write_file("plan", text)
    result = run_command("plan --out out")
    if count == 0 {
      expect result == no_routes
      expect results_in("out") == [none, none, none]
    } else {
      expect result.exit_code == 0 and control_file().routes.size == count
    }
  })
}

test "256 routes may begin at a signal, and more than that in a plan" with scenarios {
  with_tool(() => {
    write_file("plan", "{feld}{loops("A.out", 8, "B.in")}connect B.out East.a\n")
    expect run_command("plan --out out")
      == CommandResult { stdout: "Wrote 256 routes, edition 33507dee.\n" }

    write_file("plan", loops_both_ways(8))
    expect run_command("plan --out out")
      == CommandResult { stdout: "Wrote 512 routes, edition b0f043d2.\n" }
  })
}

// An edition is a hash of every field of every route, so each row pins all of its plan's routes.
test "these plans have just these routes" with scenarios {
  (text, count, edition) = each(
    (without_addresses(), 14, "37104135"),
    (without_overlaps(), 14, "7ab35c47"),
    ("{stub_station}{stub_overlaps}", 7, "e2e8690a"),
    (copy two_junctions, 6, "a813ed6d"),
    (loops_both_ways(8), 512, "b0f043d2"),
  )
  with_tool(() => {
    write_file("plan", text)
    expect run_command("plan --out out")
      == CommandResult { stdout: "Wrote {count} routes, edition {edition}.\n" }
    expect codec.hex(sha256.sha256(json.encode(control_file().routes))[..4]) == edition
  })
}

test "257 routes from a signal are a mistake, even if they end at two signals" with scenarios {
  with_tool(() => {
    expect run_command("plan --out out").exit_code == 0
    before = results_in("out")

    yard = "switch X\nsignal E\nbuffer Yard\nconnect A.out X.tip\nconnect X.branch E.in\n"
    line = "{loops("X.straight", 8, "B.in")}connect B.out East.a\n"
    write_file("plan", "{feld}{yard}connect E.out Yard.a\n{line}")
    expect run_command("plan --out out") == refusal_for([too_many_at(2, "Feld/A")])
    expect results_in("out") == before
  })
}

test "each of a way's overlaps counts toward the 256" with scenarios {
  (loop_count, overlap_count) = each((8, 1), (8, 2), (7, 2), (7, 3), (0, 256), (0, 257))
  with_tool(() => {
    write_file("plan", loops_with_overlaps(loop_count, overlap_count))
    result = run_command("plan --out out")
    if (1 << loop_count) * overlap_count == 256 {
      expect result.exit_code == 0 and control_file().routes.size == 256
    } else {
      expect result == refusal_for([too_many_at(2, "Feld/A")])
      expect results_in("out") == [none, none, none]
    }
  })
}

test "a billion ways are refused at once, for each signal in order" with scenarios {
  with_tool(() => {
    write_file("plan", loops_both_ways(30))
    expect run_command("plan --out out")
      == refusal_for([too_many_at(2, "Feld/A"), too_many_at(5, "Feld/C")])
  })
}

test "a loose end is reported alone, whether there are no routes or too many" with scenarios {
  with_tool(() => {
    write_file("plan", "station Alt\nbuffer P\n{each("", loops_both_ways(30))}")
    expect run_command("plan --out out")
      == refusal_for(["line 2: Alt/P.a isn't connected; if the track stops there, add a buffer"])
  })
}

test "a wrong overlap is reported as other mistakes are" with scenarios {
  (lines, mistake) = each(
    ("overlap N1 W2.branch W3.tip", "line 23: the overlap can't go on to Au/W2.branch"),
    ("overlap N1 W2.tip F.in Line.b Z.out", "line 23: the overlap can't go on to Au/Z.out"),
    (
      "overlap N1 W2.tip\noverlap Au/N1 Au/W2.tip",
      "line 24: this overlap is already given on line 23",
    ),
  )
  with_tool(() => {
    write_file("plan", "{stub_station}{lines}\n")
    expect run_command("plan --out out") == refusal_for([mistake])
    expect results_in("out") == [none, none, none]
  })
}

test "a wrong address is reported as other mistakes are" with scenarios {
  (lines, mistake) = each(
    ("address W1 0", "line 17: an address is a whole number from 1 to 2048"),
    ("address W1 17\naddress W2 2049", "line 18: an address is a whole number from 1 to 2048"),
    ("address N1 17", "line 17: Au/N1 isn't a switch"),
    ("address W1 17\naddress Au/W1 17", "line 18: Au/W1 already has an address on line 17"),
  )
  with_tool(() => {
    write_file("plan", "{crossover}{lines}\n")
    expect run_command("plan --out out") == refusal_for([mistake])
    expect results_in("out") == [none, none, none]
  })
}

test "switches of different stations can't share an address" with scenarios {
  (text, mistake) = each(
    (
      exhibition.replace("address W1 21", "address W1 11"),
      "line 79: the address 11 belongs to Alt/W1, in another station",
    ),
    (
      "{exhibition.replace("  address W1 21\n", "")}address Berg/W1 013\n",
      "line 83: the address 13 belongs to Alt/W3, in another station",
    ),
  )
  with_tool(() => {
    write_file("plan", text)
    expect run_command("plan --out out") == refusal_for([mistake])
    expect results_in("out") == [none, none, none]
  })
}

test "an overlap for a signal at which no route ends changes nothing" with scenarios {
  with_tool(
    () => expect edition_of("{stub_station}overlap A W1.branch") == edition_of(stub_station)
  )
}

const ring_at_15 = "line 15: a route to Ring/N would need Ring/W2 both ways"

// The first goes against the route from A, and the second against that from N round to N.
test "an overlap can't need a switch that a route turns away or sets otherwise" with scenarios {
  with_tool(() => {
    expect run_command("plan --out out").exit_code == 0
    before = results_in("out")

    write_file("plan", "{ring}\noverlap N G2.b {each("W2.branch", "W2.straight")}\n")
    expect run_command("plan --out out") == refusal_for([ring_at_15])
    expect results_in("out") == before
  })
}

test "a switch that's needed both ways is reported alone, even with too many routes"
    with scenarios {
  with_tool(() => {
    crowded = each(loops_both_ways(30), loops_with_overlaps(8, 2))
    write_file("plan", "{ring}\noverlap N G2.b W2.branch\n{crowded}")
    expect run_command("plan --out out") == refusal_for([ring_at_15])
  })
}

const uneven_at_18 = "line 18: a route from Au/A to Au/N1 would need Au/W1 straight and Au/W2 branch, but both have the address 17"

test "a route can't need an address both ways, even for its flank or its overlap" with scenarios {
  (text, mistake) = each(
    ("{uneven_crossover()}address W1 17\naddress W2 17", uneven_at_18),
    ("{uneven_crossover()}address W2 17\naddress W1 17", uneven_at_18),
    (
      "{stub_station}{stub_overlaps}address W1 5\naddress W3 5",
      "line 26: a route from Au/A to Au/N2 would need Au/W3 straight and Au/W1 branch, but both have the address 5",
    ),
  )
  with_tool(() => {
    expect run_command("plan --out out").exit_code == 0
    before = results_in("out")

    write_file("plan", text)
    expect run_command("plan --out out") == refusal_for([mistake])
    expect results_in("out") == before
  })
}

test "each address that's needed both ways is reported once, in the order of the lines"
    with scenarios {
  with_tool(() => {
    addresses = "address W1 2\naddress W2 2\naddress V1 1\naddress V2 1\n"
    write_file("plan", "{feld}{addresses}{loops("A.out", 3, "B.in")}connect B.out East.a\n")
    route = "a route from Feld/A to Feld/B would need"
    expect run_command("plan --out out") == refusal_for([
      "line 6: {route} Feld/W1 straight and Feld/W2 branch, but both have the address 2",
      "line 8: {route} Feld/V1 straight and Feld/V2 branch, but both have the address 1",
    ])
  })
}

test "an address that's needed both ways is reported alone, even with too many routes"
    with scenarios {
  with_tool(() => {
    crowded = each(loops_both_ways(30), loops_with_overlaps(8, 2))
    write_file("plan", "{uneven_crossover()}address W1 17\naddress W2 17\n{crowded}")
    expect run_command("plan --out out") == refusal_for([uneven_at_18])
  })
}

test "just the overlaps that need a switch both ways are reported, in order" (seed: u64)
    with scenarios {
  var text = random_plan_text(seed), mistakes = List<Text>()
  plan = plan_file.parse(text)
  for (signal, exits) in random_overlaps(plan, seed) {
    text.add(overlap_line(plan, signal, exits))
    if model.needed_both_ways(plan, signal, exits) is some(switch) {
      fault = "a route to {plan.full_name(signal)} would need {plan.full_name(switch)} both ways"
      mistakes.push("line {text.lines().size}: {fault}")
    }
  }

  with_tool(() => {
    write_file("plan", text)
    result = run_command("plan --out out")
    if not mistakes.is_empty() {
      expect result == refusal_for(mistakes)
      expect results_in("out") == [none, none, none]
    } else if model.all_drives(plan).is_empty() {
      expect result == no_routes
    } else {
      expect result.exit_code == 0
    }
  })
}

test "just the signals with more than 256 routes are reported, in order" (seed: u64)
    with scenarios {
  var rng = random.new(seed), text = "", mistakes = List<Text>(), total = 0
  for name in ["Wald", "Alt", "Berg"] {
    count = [1 + rng.below(9), 255 + rng.below(4), 257 + rng.below(1 << 32)][rng.below(3)]
    if count > 256 {
      mistakes.push(too_many_at(text.lines().size + 2, "{name}/A"))
    }

    text.add(random_station(edit rng, name, count))
    total += count
  }

  with_tool(() => {
    write_file("plan", text)
    result = run_command("plan --out out")
    if mistakes.is_empty() {
      expect result.exit_code == 0 and control_file().routes.size == total
    } else {
      expect result == refusal_for(mistakes)
      expect results_in("out") == [none, none, none]
    }
  })
}
