// Why looking ahead never gives up on a path.
part of lookahead

// The path begins with `passes`, and then enters `ahead`.
pub spec fn goes_on_from(plan: Plan, path: Path, passes: [Pass], ahead: End) -> Bool {
  is_path(plan, path)
    and passes.is_prefix_of(path.passes)
    and end_ahead(plan, path.start, path.passes, passes.size) == ahead
}

// `end` has been reached, and is said to lie beyond no switches but those in `passed`.
spec fn allows_for(reached: Reached, end: End, passed: Set<PieceId>) -> Bool {
  reached.get(end) is some(known) and every id in known { passed.has(id) }
}

spec fn is_narrower(reached: Reached, before: Reached) -> Bool {
  every end: End {
    if before.get(end) is some(known) { allows_for(reached, end, known) }
  }
}

// `entry` isn't a signal, and either it's a switch that has been passed or each way on is recorded.
spec fn is_explored(plan: Plan, reached: Reached, entry: End) -> Bool {
  passed = reached.get(entry) else return false
  entry.side != :signal_in
    and (passed.has(entry.piece) or every exit: Side {
      if has_rails(plan, entry, exit) {
        joined_to(plan, End { piece: entry.piece, side: exit }) is some(next)
          and reached.get(next) is some(known)
          and every id in known {
            passed.has(id) or (id == entry.piece and is_kind(plan, id, :switch))
          }
      }
    })
}

spec fn are_passed_switches(plan: Plan, ids: Set<PieceId>, passes: [Pass], count: Int) -> Bool {
  every id in ids {
    is_kind(plan, id, :switch)
      and any i in 0..count { passes.get(i) is some(pass) and pass.piece == id }
  }
}

// Once every end that was reached is explored, a path would have to stay among them for ever.
proof fn no_path_is_left(
  plan: Plan,
  passes: [Pass],
  ahead: End,
  behind: Set<PieceId>,
  reached: Reached,
) {
  require are_passed_switches(plan, behind, passes, passes.size)
    and allows_for(reached, ahead, behind)
  require every end: End {
    if reached.has(end) { is_explored(plan, reached, end) }
  }

  claim every path: Path { not goes_on_from(plan, path, passes, ahead) }

  prove every path: Path {
    if goes_on_from(plan, path, passes, ahead) { not is_path(plan, path) }
  } by {
    never_arrives(plan, reached, path, passes.size, ahead)
  }
}

proof fn never_arrives(plan: Plan, reached: Reached, path: Path, count: Int, entry: End) {
  require every end: End {
    if reached.has(end) { is_explored(plan, reached, end) }
  }

  require 0 <= count <= path.passes.size
    and end_ahead(plan, path.start, path.passes, count) == entry
  require reached.get(entry) is some(known) and are_passed_switches(plan, known, path.passes, count)
  claim not is_path(plan, path)
  decreases path.passes.size - count

  if is_path(plan, path) and path.passes.get(count) is some(pass) {
    prove has_rails(plan, entry, pass.exit)
    prove not reached[entry].has(entry.piece)
    never_arrives(
      plan,
      reached,
      path,
      count + 1,
      plan.joints[End { piece: pass.piece, side: pass.exit }].other,
    )
  }
}
