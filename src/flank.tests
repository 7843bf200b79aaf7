import ./layouts { passing_loop, small_plan }
import ./plan { Side }
import ./railway_model as model
import ./random_layouts { random_plan }
import ./spelling { spelled_settings }
import ./tracing

fn described(plan: Plan, flank: Flank) -> List<Text> {
  spelled_settings(plan, flank.switches)
    + flank.signals.map(id => "{plan.full_name(id)} at stop")
    + flank.unprotected_from.map(id => "{plan.full_name(id)} open")
}

// Describes the protection of the first path of the first signal.
fn first_flank(plan: Plan) -> List<Text> {
  described(plan, protect(plan, tracing.all_paths(plan).paths[0]))
}

// Describes the protection of a path over W.straight, when `joints` go on from W.branch.
fn flank_beside(declarations: [Str], joints: Str) -> List<Text> {
  main_line = ["signal A B", "switch W", "buffer West East"]
  first_flank(
    small_plan(
      main_line + declarations,
      "West.a A.in, A.out W.tip, W.straight B.in, B.out East.a, {joints}",
    )
  )
}

test "the other switch of a crossover is turned away" {
  pieces = ["switch V", "buffer P Q"]
  expect flank_beside(pieces, "W.branch V.branch, V.tip P.a, V.straight Q.a") == ["S/V straight"]
  expect flank_beside(pieces, "W.branch V.straight, V.tip P.a, V.branch Q.a") == ["S/V branch"]
}

test "the search goes on through sections, crossings and signals that face away" {
  expect flank_beside(
    ["switch V", "section G", "crossing K", "signal C", "buffer P Q R T"],
    "W.branch G.a, G.b K.b2, K.b1 C.in, C.out V.branch, V.tip P.a, V.straight Q.a, K.a1 R.a, K.a2 T.a",
  ) == ["S/V straight", "S/G open"]
}

test "a switch whose tip points at the path is no help, so both its legs are searched" {
  expect flank_beside(
    ["switch U V", "buffer P Q R"],
    "W.branch U.tip, U.straight V.branch, U.branch R.a, V.tip P.a, V.straight Q.a",
  ) == ["S/V straight", "S/R open"]
}

test "a switch whose legs both lead into the path is left alone, and the next one is turned away" {
  expect flank_beside(
    ["switch T U V", "buffer P Q"],
    "W.branch T.tip, T.straight U.straight, T.branch U.branch, U.tip V.branch, V.tip P.a, V.straight Q.a",
  ) == ["S/V straight"]
}

test "both ends of a crossing's other track are protected" {
  plan = small_plan(
    ["signal A B C", "crossing K", "switch V", "buffer West East P Q R"],
    "West.a A.in, A.out K.a1, K.a2 B.in, B.out East.a, K.b1 V.straight, V.tip P.a, V.branch Q.a, K.b2 C.out, C.in R.a",
  )
  expect first_flank(plan) == ["S/V branch", "S/C at stop"]
}

test "the search ends at a signal that faces the path, so a loop's far switch stays free" {
  expect first_flank(passing_loop()) == ["S/P2 at stop"]
}

test "a goods loop with no signal and no trap is reported as unprotected" {
  plan = small_plan(
    ["signal A B", "switch W1 W2", "section Main Goods", "buffer West East"],
    """
      West.a A.in, A.out W1.tip, W1.straight Main.a, Main.b W2.straight, W2.tip B.in, B.out East.a,
      W1.branch Goods.a, Goods.b W2.branch
      """.replace("\n", " "),
  )
  expect first_flank(plan) == ["S/Goods open"]
}

test "a side track that ends in a reversing loop is reported as unprotected" {
  joints = "W.branch V.tip, V.straight Loop.a, Loop.b V.branch"
  expect flank_beside(["switch V", "section Loop"], joints) == ["S/Loop open"]
}

// The claims leave this car out, as README.md says under "Limits".
test "a switch can be turned to a leg that leads back in through the route's last signal" {
  plan = small_plan(
    ["signal A B", "switch W V", "buffer West East"],
    "West.a A.in, A.out W.tip, W.straight B.in, B.out V.straight, W.branch V.branch, V.tip East.a",
  )
  expect first_flank(plan) == ["S/V straight"]
}

test "a switch is turned away just when that's what keeps a rolling car out" (seed: u64) {
  plan = random_plan(seed)
  lies = model.all_lies(plan)
  for path in tracing.all_paths(plan).paths {
    track = path.passes.map(pass => pass.piece)
    signals = [path.start, path.destination]

    var expected = Set<Text>()
    for id: PieceId, piece in plan.pieces {
      if track.has(id) or signals.has(id) { continue }
      dangerous = piece.kind.sides().filter(side => {
        lies.all(lie => model.strays_into(plan, lie, End { piece: id, side }, track, signals))
      })

      name = plan.full_name(id)
      if dangerous.has(Side.straight) and not dangerous.has(Side.branch) {
        expected.add("{name} branch")
      }

      if dangerous.has(Side.branch) and not dangerous.has(Side.straight) {
        expected.add("{name} straight")
      }

      if dangerous.has(Side.signal_out) { expected.add("{name} at stop") }
      if piece.kind is :section | :buffer and not dangerous.is_empty() {
        expected.add("{name} open")
      }
    }

    expect described(plan, protect(plan, path)).sorted() == expected.keys().sorted()
  }
}
