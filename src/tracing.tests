import random
import ./layouts { passing_loop, small_plan }
import ./railway_model as model
import ./random_layouts { random_plan }

fn spelled(plan: Plan, path: Path) -> Text {
  ids = [path.start] + path.passes.map(pass => pass.piece) + [path.destination]
  ids.map(id => copy plan.pieces[id].name).join(" ")
}

fn traced(plan: Plan) -> List<Text> { all_paths(plan).paths.map(path => spelled(plan, path)) }

test "a path passes signals that face away, and a way that ends at a buffer isn't one" {
  expect traced(passing_loop())
    == ["A W1 P1 G1 N1", "A W1 P2 G2 N2", "F W2 N1 G1 P1", "F W2 N2 G2 P2"]
}

test "two ways between the same signals are two paths" {
  plan = small_plan(
    ["signal A B", "switch W1 W2", "section G1 G2", "buffer P Q"],
    "P.a A.in, A.out W1.tip, W1.straight G1.a, W1.branch G2.a, G1.b W2.branch, G2.b W2.straight, W2.tip B.in, B.out Q.a",
  )
  expect traced(plan) == ["A W1 G1 W2 B", "A W1 G2 W2 B"]
}

test "no path goes from one branch of a switch to the other" {
  plan = small_plan(
    ["signal A B", "switch W", "buffer P Q R"],
    "P.a A.in, A.out W.straight, W.branch B.in, B.out Q.a, W.tip R.a",
  )
  expect traced(plan).is_empty()
}

test "no path turns around in a reversing loop" {
  plan = small_plan(
    ["signal A B", "switch W", "section Loop", "buffer P"],
    "P.a B.out, B.in A.in, A.out W.tip, W.straight Loop.a, Loop.b W.branch",
  )
  expect traced(plan).is_empty()
}

test "a circle with no signal isn't followed forever" {
  plan = small_plan(
    ["signal A", "switch W", "section Circle", "buffer P"],
    "P.a A.in, A.out W.branch, W.tip Circle.a, Circle.b W.straight",
  )
  expect traced(plan).is_empty()
}

test "a figure of eight leads over both tracks of its crossing, and back to its signal" {
  plan = small_plan(["signal A", "crossing K"], "A.out K.a1, K.a2 K.b1, K.b2 A.in")
  expect traced(plan) == ["A K K A"]
}

// Each of the 2^40 ways from Back runs against the line's signals, and ends at its first buffer.
test "one signal that faces the wrong way on a one-way line doesn't hold up the search" {
  var declarations: List<Text> = ["signal Back", "buffer West East"]
  var joints = ""
  var end: Text = "West.a"
  for n in 0..40 {
    declarations.append(["signal A{n} M{n} N{n}", "switch W{n} E{n}"])
    joints.add("{end} A{n}.in, A{n}.out W{n}.tip, W{n}.straight M{n}.in, W{n}.branch N{n}.in, ")
    joints.add("M{n}.out E{n}.straight, N{n}.out E{n}.branch, ")
    end = "E{n}.tip"
  }

  plan = small_plan(declarations.map(line => line[..]), "{joints}{end} Back.out, Back.in East.a")
  expect traced(plan).size == 2 * 40 + 2 * 39
}

// Returns a plan whose first signal has one path, A V W B. W.branch leads through 40 passing loops,
// some with signals that face the other way, into a tangle of switches. That may have buffers,
// circles, reversing loops and a way back to V, but a train can't get out of it to any signal.
fn plan_with_dead_ends(seed: u64) -> Plan {
  var rng = random.new(seed), end: Text = "W.branch"
  var declarations: List<Text> = ["signal A B", "switch V W", "buffer P Q"]
  var joints: List<Text> = ["P.a A.in, A.out V.straight, V.tip W.tip, W.straight B.in, B.out Q.a"]
  for n in 0..40 {
    declarations.push("switch Near{n} Far{n}")
    joints.push("{end} Near{n}.tip, Near{n}.straight Far{n}.straight")
    if rng.below(2) == 0 {
      joints.push("Near{n}.branch Far{n}.branch")
    } else {
      declarations.push("signal Back{n}")
      joints.push("Near{n}.branch Back{n}.out, Back{n}.in Far{n}.branch")
    }

    end = "Far{n}.tip"
  }

  var ends: List<Text> = [end, "V.branch"]
  for n in 0..rng.below(40) {
    declarations.push("switch T{n}")
    ends.append(["T{n}.tip", "T{n}.straight", "T{n}.branch"])
  }

  for n in 0..2 * rng.below(3) + ends.size % 2 {
    declarations.push("buffer Stop{n}")
    ends.push("Stop{n}.a")
  }

  rng.shuffle(edit ends)
  for pair in ends.chunks(2) { joints.push("{pair[0]} {pair[1]}") }
  small_plan(declarations.map(line => line[..]), joints.join(", "))
}

test "the search is quick, however many ways lead nowhere and however they end" (seed: u64) {
  plan = plan_with_dead_ends(seed)
  paths = paths_from(plan, model.pieces_of_kind(plan, "signal")[0])
  expect paths.map(path => spelled(plan, path)) == ["A V W B"]
}

// Tries every way on from a run, and returns true if one gets to a signal.
fn check_lookahead(plan: Plan, start: PieceId, passes: [Pass]) -> Bool {
  ahead = plan.across(front_end(start, passes))
  if ahead.side == :signal_in { return true }

  ways = next_passes(plan, passes, ahead)
  gets_there = ways.map(next => check_lookahead(plan, start, passes + [next])).has(true)
  expect can_reach_signal(plan, passes, ahead) == gets_there
  gets_there
}

// The claims only say that looking ahead misses no path. This is what keeps the search quick.
test "looking ahead sees through every dead end" (seed: u64) {
  plan = random_plan(seed)
  for signal in model.pieces_of_kind(plan, "signal") { _ = check_lookahead(plan, signal, []) }
}

test "the paths are just the ones that a train can drive, however the switches lie" (seed: u64) {
  plan = random_plan(seed)
  driven = model.all_drives(plan)
  found = all_paths(plan).paths.map(path => {
    entered = path.passes.map(pass => End { piece: pass.piece, side: pass.entry })
    (path.start, entered + [End { piece: path.destination, side: :signal_in }])
  })

  expect Set.of(found) == driven
  expect found.size == driven.size
}
