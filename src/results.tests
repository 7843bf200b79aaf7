// What's written for a plan that's accepted. These tests run the real main on a simulated machine.
import codec
import json
import sha256
import server/scenarios { CommandResult, read_file, run_command, write_file }
import ./layouts {
  crossover, exhibition, figure_of_eight, loops_both_ways, rebuilt, stub_overlaps, stub_station,
  switch_between_lines, two_junctions, without_addresses, without_exit_signals, without_overlaps,
}
import ./listing { Listing, NamedSetting }
import ./main { control_file, with_tool, written }
import ./plan_file
import ./random_layouts { address_lines, random_text_with_overlaps, unshared_addresses }
import ./spelling { spelled_named_settings }

fn edition_of(plan_text: Str) -> Text {
  write_file("plan", plan_text)
  expect run_command("plan --out out").exit_code == 0
  control_file().edition
}

fn give_addresses(edit settings: [NamedSetting], addresses: Map<Text, Int>) {
  for edit setting in settings {
    if addresses.get(setting.switch) is some(address) { setting.address = address }
  }
}

// Routes and editions

// These were worked out by hand from the sketches in the plan.
test "the control file has the example's routes" with scenarios {
  with_tool(() => {
    result = run_command("plan --out out")
    control = control_file()
    expect result == CommandResult { stdout: "Wrote 14 routes, edition {control.edition}.\n" }

    rows = control.routes.map(route => {
      switches = spelled_named_settings(route.switches)
      turned_away = spelled_named_settings(route.flank_switches)
      flank = turned_away + route.signals_at_stop + route.unprotected_from
      columns = [route.track, switches, flank].map(cells => cells.join(", "))
      "{route.number} {route.from} {route.to} | {columns.join(" | ")} | {route.locks_out}"
    })

    expect rows == [
      "1 Wald/N Alt/A | Wald/Line |  |  | [8, 9]",
      "2 Alt/A Alt/N1 | Alt/W1, Alt/G1 | Alt/W1 straight | Alt/P2 | [3, 4, 5, 7, 8, 9]",
      "3 Alt/A Alt/N2 | Alt/W1, Alt/G2, Alt/W3 | Alt/W1 branch, Alt/W3 straight | Alt/W4 straight, Alt/P1 | [2, 4, 5, 6, 8, 9]",
      "4 Alt/F Alt/P1 | Alt/W2, Alt/G1 | Alt/W2 straight | Alt/N2 | [2, 3, 5, 6, 7, 9]",
      "5 Alt/F Alt/P2 | Alt/W2, Alt/W3, Alt/G2 | Alt/W2 branch, Alt/W3 straight | Alt/W4 straight, Alt/N1 | [2, 3, 4, 6, 7, 8]",
      "6 Alt/N1 Berg/A | Alt/W2, Berg/Line | Alt/W2 straight | Alt/N2 | [3, 4, 5, 7, 12, 13]",
      "7 Alt/N2 Berg/A | Alt/W2, Berg/Line | Alt/W2 branch | Alt/N1 | [2, 4, 5, 6, 12, 13]",
      "8 Alt/P1 Wald/Z | Alt/W1, Wald/Line, Wald/G1 | Alt/W1 straight | Alt/P2 | [1, 2, 3, 5, 9]",
      "9 Alt/P2 Wald/Z | Alt/W1, Wald/Line, Wald/G1 | Alt/W1 branch | Alt/P1 | [1, 2, 3, 4, 8]",
      "10 Berg/A Berg/Z1 | Berg/K, Berg/W1, Berg/G1 | Berg/W1 straight | Berg/Q, Berg/P2, Berg/Dump | [11, 12, 13, 14]",
      "11 Berg/A Berg/Z2 | Berg/K, Berg/W1, Berg/G2 | Berg/W1 branch | Berg/Q, Berg/P1, Berg/Dump | [10, 12, 13, 14]",
      "12 Berg/P1 Alt/F | Berg/W1, Berg/K, Berg/Line | Berg/W1 straight | Berg/P2, Berg/Q, Berg/Dump | [6, 7, 10, 11, 13, 14]",
      "13 Berg/P2 Alt/F | Berg/W1, Berg/K, Berg/Line | Berg/W1 branch | Berg/P1, Berg/Q, Berg/Dump | [6, 7, 10, 11, 12, 14]",
      "14 Berg/Q Berg/R | Berg/K |  | Berg/A, Berg/P1, Berg/P2 | [10, 11, 12, 13]",
    ]
  })
}

test "the example has its edition, and its table has semicolons" with scenarios {
  with_tool(() => {
    expect run_command("plan --out out").stdout == "Wrote 14 routes, edition 8293abc7.\n"
    headings = "route;from;to;1;2;3;4;5;6;7;8;9;10;11;12;13;14"
    first_route = "1;Wald/N;Alt/A;;;;;;;;track;track;;;;;"
    expect written("conflicts.csv").starts_with("\u{feff}{headings}\r\n{first_route}\r\n")
    expect written("conflicts.csv").lines()[2]
      == "2;Alt/A;Alt/N1;;;track;track;overlap;;overlap;track;track;;;;;"
  })
}

// An edition is a hash of every field of every route, so each row pins all of its plan's routes.
test "these plans have just these routes" with scenarios {
  (text, count, edition) = each(
    (without_addresses(), 14, "37104135"),
    (without_overlaps(), 14, "7ab35c47"),
    ("{stub_station}{stub_overlaps}", 7, "e2e8690a"),
    (copy two_junctions, 6, "a813ed6d"),
    (copy switch_between_lines, 2, "308f6fa3"),
    (loops_both_ways(8), 512, "b0f043d2"),
  )
  with_tool(() => {
    write_file("plan", text)
    expect run_command("plan --out out")
      == CommandResult { stdout: "Wrote {count} routes, edition {edition}.\n" }
    expect codec.hex(sha256.sha256(json.encode(control_file().routes))[..4]) == edition
  })
}

test "the edition changes with a setting, an overlap or an address, but not with a comment"
    with scenarios {
  with_tool(() => {
    edition = edition_of(exhibition)
    expect edition_of("# A remark\n{exhibition}") == edition
    expect edition_of(exhibition.replace("address W1 21", "address W1 22")) != edition
    expect edition_of(without_addresses()) == "37104135"
    expect edition_of(rebuilt()) != "37104135"
    expect edition_of(without_overlaps()) == "7ab35c47"
  })
}

test "a plan whose lines end in CR alone has the same routes" with scenarios {
  with_tool(() => {
    edition = edition_of(exhibition)
    expect edition_of(exhibition.replace("\n", "\r")) == edition
  })
}

test "modules that were saved by three different editors can be joined into one plan"
    with scenarios {
  second = exhibition.find_bytes("#                 Trap") else panic("Altstadt has a sketch")
  third = exhibition.find_bytes("# A quarry line") else panic("Bergheim has a remark")
  waldau = exhibition[..second].replace("\n", "\r\n")
  altstadt = exhibition[second..third].replace("\n", "\r")
  with_tool(() => {
    write_file("plan", "\u{feff}{waldau}\u{feff}{altstadt}\u{feff}{exhibition[third..]}")
    expect run_command("plan --out out")
      == CommandResult { stdout: "Wrote 14 routes, edition 8293abc7.\n" }
  })
}

test "a route may end at its own signal" with scenarios {
  with_tool(() => {
    write_file("plan", figure_of_eight)
    expect run_command("plan --out out")
      == CommandResult { stdout: "Wrote 1 route, edition 0be20cb6.\n" }
    expect written("conflicts.csv").lines()[1] == "1;Acht/A;Acht/A;"
  })
}

// Overlaps

test "a route ends with its overlap's track and settings, and what moves along" with scenarios {
  with_tool(() => {
    write_file("plan", "{stub_station}{stub_overlaps}")
    expect run_command("plan --out out")
      == CommandResult { stdout: "Wrote 7 routes, edition e2e8690a.\n" }

    routes = control_file().routes
    expect json.encode(routes[0]).ends_with(`,"overlap":[],"overlap_switches":[],"also_moves":[]}`)
    expect json.encode(routes[2]).ends_with(
      `,"overlap":["Au/W3","Au/W2","Au/F"],"overlap_switches":[{"switch":"Au/W3","position":"branch","address":null}],"also_moves":[]}`
    )
  })
}

test "the example with a second overlap at N1 has its edition" with scenarios {
  with_tool(() => {
    write_file("plan", "{exhibition}overlap Alt/N1 Alt/W2.tip Alt/F.in\n")
    expect run_command("plan --out out")
      == CommandResult { stdout: "Wrote 15 routes, edition 1e27952d.\n" }
  })
}

test "two overlaps may share track, but their settings lock out a route that goes on"
    with scenarios {
  with_tool(() => {
    write_file("plan", two_junctions)
    expect run_command("plan --out out")
      == CommandResult { stdout: "Wrote 6 routes, edition a813ed6d.\n" }
    expect written("conflicts.csv").lines()[1] == "1;Nord/A1;Nord/N1;;;;switch;overlap;overlap"
  })
}

test "an overlap for a signal at which no route ends changes nothing" with scenarios {
  with_tool(
    () => expect edition_of("{stub_station}overlap A W1.branch") == edition_of(stub_station)
  )
}

// Addresses

test "each setting ends with its switch's address, or with null" with scenarios {
  with_tool(() => {
    write_file("plan", "address Au/W3 2048\naddress Au/W1 001\n{stub_station}{stub_overlaps}")
    expect run_command("plan --out out")
      == CommandResult { stdout: "Wrote 7 routes, edition 404c7c03.\n" }

    control = written("control.json").words().list().join("")
    expect control.contains(`"switches":[{"switch":"Au/W1","position":"branch","address":1}]`)
    expect control.contains(`"switches":[{"switch":"Au/W2","position":"straight","address":null}]`)
    expect control.contains(
      `"overlap_switches":[{"switch":"Au/W3","position":"branch","address":2048}]`
    )
  })
}

test "the two switches of a crossover may share an address" with scenarios {
  with_tool(() => {
    write_file("plan", "{crossover}address W1 17\naddress W2 17\n")
    expect run_command("plan --out out")
      == CommandResult { stdout: "Wrote 3 routes, edition d87d7e2b.\n" }
  })
}

test "two routes that only need one address both ways are marked switch" with scenarios {
  with_tool(() => {
    write_file("plan", "{stub_station}address W1 7\naddress W2 7\n")
    expect run_command("plan --out out")
      == CommandResult { stdout: "Wrote 6 routes, edition 608343e4.\n" }
    expect written("conflicts.csv").lines()[1] == "1;Au/A;Au/N1;;track;track;switch;;switch"
  })
}

test "a switch that an overlap meets from a leg can move along" with scenarios {
  with_tool(() => {
    write_file("plan", "{stub_station}overlap N1 W2.tip\naddress W1 7\naddress W2 7\n")
    expect run_command("plan --out out")
      == CommandResult { stdout: "Wrote 6 routes, edition 0e98a8a2.\n" }

    route = control_file().routes[0]
    expect route.overlap == ["Au/W2"] and route.overlap_switches.is_empty()
    expect spelled_named_settings(route.also_moves) == ["Au/W2 straight"]
  })
}

test "the control file lists the trap switch that two routes throw open" with scenarios {
  with_tool(() => {
    write_file("plan", without_exit_signals())
    expect run_command("plan --out out")
      == CommandResult { stdout: "Wrote 12 routes, edition 2734a4d0.\n" }

    moved = control_file().routes.flat_map(route => {
      route.also_moves.map(setting => "{route.number} {json.encode(setting)}")
    })

    trap = `{"switch":"Alt/W4","position":"branch","address":13}`
    expect moved == ["2 {trap}", "4 {trap}"]
  })
}

test "addresses that aren't shared go on their settings, and change nothing else" (seed: u64)
    with scenarios {
  text = random_text_with_overlaps(seed)
  addresses = unshared_addresses(plan_file.parse(text), seed)
  with_tool(() => {
    write_file("plan", text)
    exit_code = run_command("plan --out out").exit_code
    write_file("plan", "{address_lines(addresses)}{text}")
    expect run_command("plan --out new").exit_code == exit_code
    control = read_file("new/control.json") else return

    var expected = control_file().routes
    for edit route in expected {
      give_addresses(edit route.switches, addresses)
      give_addresses(edit route.flank_switches, addresses)
      give_addresses(edit route.overlap_switches, addresses)
    }

    expect json.decode<Listing>(control).routes == expected
    expect read_file("new/conflicts.csv") == written("conflicts.csv")
  })
}
