part of conflicts

// A train on `other` has made `count` of its passes, and leaves by an end from which a car would
// roll into `guarded`. So it runs into `guarded` too.
proof fn train_runs_in(plan: Plan, guarded: Path, other: Path, count: Int, front: End) {
  require is_path(plan, other) and 0 <= count <= other.passes.size
  require joined_to(plan, front) == end_ahead(plan, other.start, other.passes, count)
  require rolls_in(plan, guarded, front)
  claim runs_through(guarded, other.destination)
    or any pass in other.passes { runs_through(guarded, pass.piece) }
  decreases other.passes.size - count

  if other.passes.get(count) is some(pass) and not runs_through(guarded, pass.piece) {
    train_runs_in(plan, guarded, other, count + 1, End { piece: pass.piece, side: pass.exit })
  }
}
