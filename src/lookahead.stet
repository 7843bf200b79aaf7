// Tells whether a train can still get to a signal, without trying each of the ways that it could
// go. Their number doubles with each passing loop, even if all of them lead nowhere.
part proofs/lookahead

import ./plan { End, Pass, PieceId, Plan, Side, is_kind, joined_to }
import ./stray_cars { has_rails }
import ./tracing { Path, end_ahead, is_path }

// Has each end that the train may get to, with the switches that it has passed on every way there.
// It can't pass those again, which is how a reversing loop is seen to be a dead end.
type Reached = Map<End, Set<PieceId>>

// Records a way to `end` over the switches in `passed`. Returns false if that tells nothing new.
fn add_way(edit reached: Reached, end: End, passed: Set<PieceId>) -> Bool {
  claim allows_for(reached, end, passed)
  claim every other: End {
    if other != end or not result { identical(reached.get(other), (old reached).get(other)) }
  }

  claim is_narrower(reached, old reached)

  known = reached.get(end) else {
    reached[end] = passed
    return true
  }

  if passed.has_all(known) { return false }
  reached[end] = known.intersection(passed)
  true
}

// Returns false if no path goes on from `ahead`, for a train that has made `passes` to get there.
pub fn can_reach_signal(plan: Plan, passes: [Pass], ahead: End) -> Bool {
  claim every path: Path {
    if goes_on_from(plan, path, passes, ahead) { result }
  }

  behind = Set.of(passes.map(pass => pass.piece).filter(id => plan.pieces[id].kind == :switch))
  var reached = Map<End, Set<PieceId>>(), pending = Deque<End>()
  _ = add_way(edit reached, ahead, behind)
  pending.push_back(ahead)

  while pending.pop_front() is some(entry) {
    invariant allows_for(reached, ahead, behind)
    invariant every end: End {
      if reached.has(end) { pending.items().has(end) or is_explored(plan, reached, end) }
    }

    if entry.side == :signal_in { return true }
    var passed = copy reached[entry]
    if passed.has(entry.piece) { continue }

    kind = plan.pieces[entry.piece].kind
    if kind == :switch { passed.add(entry.piece) }
    exits = kind.exits(entry.side)
    spec before = reached
    spec waiting = pending.items()
    for at, exit in exits {
      invariant is_narrower(reached, before)
      invariant every end: End {
        pending.items().has(end)
          or (not waiting.has(end) and identical(reached.get(end), before.get(end)))
      }

      invariant every done in exits[..at] {
        joined_to(plan, End { piece: entry.piece, side: done }) is some(next)
          and allows_for(reached, next, passed)
      }

      next = plan.across(End { piece: entry.piece, side: exit })
      if add_way(edit reached, next, passed) { pending.push_back(next) }
    }
  }

  proof no_path_is_left(plan, passes, ahead, behind, reached)
  false
}
