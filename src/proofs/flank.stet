// Why the search for outlets misses none.
part of flank

// By the outlets that are known so far, a car that comes in at `end` reaches the path.
spec fn is_inlet(plan: Plan, path: Path, outlets: Set<End>, end: End) -> Bool {
  is_end_of(plan.pieces, end)
    and (runs_through(path, end.piece) or only_leads_to(plan, outlets, end))
}

spec fn only_leads_to(plan: Plan, outlets: Set<End>, entry: End) -> Bool {
  lets_through(plan, entry) and every exit: Side {
    if has_rails(plan, entry, exit) { outlets.has(End { piece: entry.piece, side: exit }) }
  }
}

spec fn opens_onto(plan: Plan, entry: End, exit: End) -> Bool {
  entry.piece == exit.piece and has_rails(plan, entry, exit.side)
}

spec fn is_searched(plan: Plan, path: Path, outlets: Set<End>, inlet: End) -> Bool {
  outlet = joined_to(plan, inlet) else return false
  outlets.has(outlet) or not is_beside(path, outlet.piece)
}

spec fn is_finished(plan: Plan, path: Path, outlets: Set<End>) -> Bool {
  every end: End {
    if is_inlet(plan, path, outlets, end) { is_searched(plan, path, outlets, end) }
  }
}

proof fn finds_every_outlet(plan: Plan, path: Path, outlets: Set<End>) {
  require is_finished(plan, path, outlets)
  claim every end: End {
    if rolls_in(plan, path, end) { outlets.has(end) }
  }

  prove every end: End {
    every distance: Distance {
      if rolls_in_within(plan, path, end, distance.joints) { outlets.has(end) }
    }
  } by {
    finds_outlet(plan, path, outlets, end, distance.joints)
  }
}

proof fn finds_outlet(plan: Plan, path: Path, outlets: Set<End>, end: End, joints: Int) {
  require is_finished(plan, path, outlets) and rolls_in_within(plan, path, end, joints)
  claim outlets.has(end)
  decreases joints

  entry = plan.joints[end].other
  if not runs_through(path, entry.piece) {
    prove every exit: Side {
      if has_rails(plan, entry, exit) { outlets.has(End { piece: entry.piece, side: exit }) }
    } by {
      finds_outlet(plan, path, outlets, End { piece: entry.piece, side: exit }, joints - 1)
    }
  }
}
