// Which plans are refused, and in what words. These tests run the real main on a simulated machine.
import random
import server/scenarios { CommandResult, read_file, run_command, write_file }
import ./layouts {
  crossover, exhibition, feld, loops, loops_both_ways, loops_with_overlaps, ring, stub_overlaps,
  stub_station, terminus, uneven_crossover,
}
import ./main { control_file, results_in, with_tool }
import ./railway_model as model
import ./random_layouts { overlap_line, random_overlaps, random_plan_text, random_station }

fn refusal_for(mistakes: [Text]) -> CommandResult {
  count: Text = if mistakes.size == 1 { "1 mistake" } else { "{mistakes.size} mistakes" }
  summary = "signalbox: the plan has {count}, so nothing was written"
  CommandResult { exit_code: 1, stderr: "{mistakes.join("\n")}\n{summary}\n" }
}

fn too_many_at(line: Int, signal: Str) -> Text {
  "line {line}: more than 256 routes begin at {signal}, so a signal is probably missing or reversed"
}

const refusal_without_routes = CommandResult {
  exit_code: 1,
  stderr: "signalbox: the plan has no routes, so nothing was written\n",
}

// Mistakes in the plan's text

test "a plan with mistakes writes nothing" with scenarios {
  with_tool(() => {
    write_file("plan", "station Alt\nsignal A\nbuffer P\nconnect P.a A.in\n")
    expect run_command("plan --out out")
      == refusal_for(["line 2: Alt/A.out isn't connected; if the track stops there, add a buffer"])

    expect read_file("out/control.json") is none
  })
}

test "a plan with mistakes leaves the results of an earlier run as they were" with scenarios {
  with_tool(() => {
    expect run_command("plan --out out").exit_code == 0
    before = results_in("out")

    write_file("plan", exhibition.replace("connect Alt/F.in    Berg/Line.a", ""))
    expect run_command("plan --out out").exit_code == 1
    expect results_in("out") == before
  })
}

test "wrong declarations are counted, and reported without the wrong connections" with scenarios {
  with_tool(() => {
    write_file("plan", "station Alt\nweiche W1\nswitch W1\nsignal W1\nconnect W1.tip G1.a\n")
    expect run_command("plan --out out") == refusal_for([
      "line 2: a line begins with station, section, switch, crossing, signal, buffer, connect, overlap or address, and not with 'weiche'",
      "line 4: Alt/W1 is already declared on line 3",
    ])
  })
}

test "a word that's quoted in a mistake can't control the terminal" with scenarios {
  with_tool(() => {
    write_file("plan", "süd\u{1b}[8m\n")
    stderr = run_command("plan --out out").stderr
    expect stderr.contains("not with 'süd") and not stderr.contains("\u{1b}")
  })
}

test "a wrong address is reported as other mistakes are" with scenarios {
  (lines, mistake) = each(
    ("address W1 0", "line 17: an address is a whole number from 1 to 2048"),
    ("address W1 17\naddress W2 2049", "line 18: an address is a whole number from 1 to 2048"),
    ("address N1 17", "line 17: Au/N1 isn't a switch"),
    ("address W1 17\naddress Au/W1 17", "line 18: Au/W1 already has an address on line 17"),
  )
  with_tool(() => {
    write_file("plan", "{crossover}{lines}\n")
    expect run_command("plan --out out") == refusal_for([mistake])
    expect results_in("out") == [none, none, none]
  })
}

test "switches of different stations can't share an address" with scenarios {
  (text, mistake) = each(
    (
      exhibition.replace("address W1 21", "address W1 11"),
      "line 79: the address 11 belongs to Alt/W1, in another station",
    ),
    (
      "{exhibition.replace("  address W1 21\n", "")}address Berg/W1 013\n",
      "line 83: the address 13 belongs to Alt/W3, in another station",
    ),
  )
  with_tool(() => {
    write_file("plan", text)
    expect run_command("plan --out out") == refusal_for([mistake])
    expect results_in("out") == [none, none, none]
  })
}

test "a loose end is reported alone, whether there are no routes or too many" with scenarios {
  with_tool(() => {
    write_file("plan", "station Alt\nbuffer P\n{each("", loops_both_ways(30))}")
    expect run_command("plan --out out")
      == refusal_for(["line 2: Alt/P.a isn't connected; if the track stops there, add a buffer"])
  })
}

test "a wrong overlap is reported as other mistakes are" with scenarios {
  (lines, mistake) = each(
    ("overlap N1 W2.branch W3.tip", "line 23: the overlap can't go on to Au/W2.branch"),
    ("overlap N1 W2.tip F.in Line.b Z.out", "line 23: the overlap can't go on to Au/Z.out"),
    (
      "overlap N1 W2.tip\noverlap Au/N1 Au/W2.tip",
      "line 24: this overlap is already given on line 23",
    ),
  )
  with_tool(() => {
    write_file("plan", "{stub_station}{lines}\n")
    expect run_command("plan --out out") == refusal_for([mistake])
    expect results_in("out") == [none, none, none]
  })
}

// Switches that are needed both ways

const ring_at_15 = "line 15: a route to Ring/N would need Ring/W2 both ways"

// The first goes against the route from A, and the second against that from N round to N.
test "an overlap can't need a switch that a route turns away or sets otherwise" with scenarios {
  with_tool(() => {
    expect run_command("plan --out out").exit_code == 0
    before = results_in("out")

    write_file("plan", "{ring}\noverlap N G2.b {each("W2.branch", "W2.straight")}\n")
    expect run_command("plan --out out") == refusal_for([ring_at_15])
    expect results_in("out") == before
  })
}

test "a switch that's needed both ways is reported alone, even with too many routes"
    with scenarios {
  with_tool(() => {
    crowded = each(loops_both_ways(30), loops_with_overlaps(8, 2))
    write_file("plan", "{ring}\noverlap N G2.b W2.branch\n{crowded}")
    expect run_command("plan --out out") == refusal_for([ring_at_15])
  })
}

test "just the overlaps that need a switch both ways are reported, in order" (seed: u64)
    with scenarios {
  var text = random_plan_text(seed), mistakes = List<Text>()
  plan = plan_file.parse(text)
  for (signal, exits) in random_overlaps(plan, seed) {
    text.add(overlap_line(plan, signal, exits))
    if model.needed_both_ways(plan, signal, exits) is some(switch) {
      fault = "a route to {plan.full_name(signal)} would need {plan.full_name(switch)} both ways"
      mistakes.push("line {text.lines().size}: {fault}")
    }
  }

  with_tool(() => {
    write_file("plan", text)
    result = run_command("plan --out out")
    if not mistakes.is_empty() {
      expect result == refusal_for(mistakes)
      expect results_in("out") == [none, none, none]
    } else if model.all_drives(plan).is_empty() {
      expect result == refusal_without_routes
    } else {
      expect result.exit_code == 0
    }
  })
}

// Addresses that are needed both ways

const uneven_at_18 = "line 18: a route from Au/A to Au/N1 would need Au/W1 straight and Au/W2 branch, but both have the address 17"

test "a route can't need an address both ways, even for its flank or its overlap" with scenarios {
  (text, mistake) = each(
    ("{uneven_crossover()}address W1 17\naddress W2 17", uneven_at_18),
    ("{uneven_crossover()}address W2 17\naddress W1 17", uneven_at_18),
    (
      "{stub_station}{stub_overlaps}address W1 5\naddress W3 5",
      "line 26: a route from Au/A to Au/N2 would need Au/W3 straight and Au/W1 branch, but both have the address 5",
    ),
  )
  with_tool(() => {
    expect run_command("plan --out out").exit_code == 0
    before = results_in("out")

    write_file("plan", text)
    expect run_command("plan --out out") == refusal_for([mistake])
    expect results_in("out") == before
  })
}

test "each address that's needed both ways is reported once, in the order of the lines"
    with scenarios {
  with_tool(() => {
    addresses = "address W1 2\naddress W2 2\naddress V1 1\naddress V2 1\n"
    write_file("plan", "{feld}{addresses}{loops("A.out", 3, "B.in")}connect B.out East.a\n")
    route = "a route from Feld/A to Feld/B would need"
    expect run_command("plan --out out") == refusal_for([
      "line 6: {route} Feld/W1 straight and Feld/W2 branch, but both have the address 2",
      "line 8: {route} Feld/V1 straight and Feld/V2 branch, but both have the address 1",
    ])
  })
}

test "an address that's needed both ways is reported alone, even with too many routes"
    with scenarios {
  with_tool(() => {
    crowded = each(loops_both_ways(30), loops_with_overlaps(8, 2))
    write_file("plan", "{uneven_crossover()}address W1 17\naddress W2 17\n{crowded}")
    expect run_command("plan --out out") == refusal_for([uneven_at_18])
  })
}

// Too many routes

test "256 routes may begin at a signal, and more than that in a plan" with scenarios {
  with_tool(() => {
    write_file("plan", "{feld}{loops("A.out", 8, "B.in")}connect B.out East.a\n")
    expect run_command("plan --out out")
      == CommandResult { stdout: "Wrote 256 routes, edition 33507dee.\n" }

    write_file("plan", loops_both_ways(8))
    expect run_command("plan --out out")
      == CommandResult { stdout: "Wrote 512 routes, edition b0f043d2.\n" }
  })
}

test "257 routes from a signal are a mistake, even if they end at two signals" with scenarios {
  with_tool(() => {
    expect run_command("plan --out out").exit_code == 0
    before = results_in("out")

    yard = "switch X\nsignal E\nbuffer Yard\nconnect A.out X.tip\nconnect X.branch E.in\n"
    line = "{loops("X.straight", 8, "B.in")}connect B.out East.a\n"
    write_file("plan", "{feld}{yard}connect E.out Yard.a\n{line}")
    expect run_command("plan --out out") == refusal_for([too_many_at(2, "Feld/A")])
    expect results_in("out") == before
  })
}

test "each of a way's overlaps counts toward the 256" with scenarios {
  (loop_count, overlap_count) = each((8, 1), (8, 2), (7, 2), (7, 3), (0, 256), (0, 257))
  with_tool(() => {
    write_file("plan", loops_with_overlaps(loop_count, overlap_count))
    result = run_command("plan --out out")
    if (1 << loop_count) * overlap_count == 256 {
      expect result.exit_code == 0 and control_file().routes.size == 256
    } else {
      expect result == refusal_for([too_many_at(2, "Feld/A")])
      expect results_in("out") == [none, none, none]
    }
  })
}

test "a billion ways are refused at once, for each signal in order" with scenarios {
  with_tool(() => {
    write_file("plan", loops_both_ways(30))
    expect run_command("plan --out out")
      == refusal_for([too_many_at(2, "Feld/A"), too_many_at(5, "Feld/C")])
  })
}

test "just the signals with more than 256 routes are reported, in order" (seed: u64)
    with scenarios {
  var rng = random.new(seed), text = "", mistakes = List<Text>(), total = 0
  for name in ["Wald", "Alt", "Berg"] {
    count = [1 + rng.below(9), 255 + rng.below(4), 257 + rng.below(1 << 32)][rng.below(3)]
    if count > 256 {
      mistakes.push(too_many_at(text.lines().size + 2, "{name}/A"))
    }

    text.add(random_station(edit rng, name, count))
    total += count
  }

  with_tool(() => {
    write_file("plan", text)
    result = run_command("plan --out out")
    if mistakes.is_empty() {
      expect result.exit_code == 0 and control_file().routes.size == total
    } else {
      expect result == refusal_for(mistakes)
      expect results_in("out") == [none, none, none]
    }
  })
}

// No routes

test "a plan with no routes is refused, and leaves earlier results as they were" with scenarios {
  with_tool(() => {
    expect run_command("plan --out out").exit_code == 0
    before = results_in("out")

    write_file("plan", each("", "# To be drawn\n", terminus))
    expect run_command("plan --out out") == refusal_without_routes
    expect results_in("out") == before
  })
}

test "a drawn plan is refused just if no train can get to a signal" (seed: u64) with scenarios {
  text = random_plan_text(seed)
  count = model.all_drives(plan_file.parse(text)).size
  with_tool(() => {
    write_file("plan", text)
    result = run_command("plan --out out")
    if count == 0 {
      expect result == refusal_without_routes
      expect results_in("out") == [none, none, none]
    } else {
      expect result.exit_code == 0 and control_file().routes.size == count
    }
  })
}
