// Traces the paths that lead from a signal to the next one that faces the train.
part proofs/tracing

import ./lookahead { can_reach_signal }
import ./plan { End, Kind, Pass, PieceId, Plan, Side, is_kind, joined_to }

// The most routes that may begin at one signal. This limit is the owner's, and the claims hold the
// code to it by `owners_limit`.
pub const max_routes = 256

// `passes` has every piece between the two signals, including signals that face the other way.
pub data Path { start: PieceId, passes: List<Pass>, destination: PieceId }

// Both lists are in the order in which the signals are declared.
pub data Traced {
  paths: List<Path>,       // from each signal that has no more than `max_routes` of them
  crowded: List<PieceId>,  // the signals at which too many routes begin
}

// Returns true if the path passes this piece, or begins or ends at it.
pub fn Path.includes(self, piece: PieceId) -> Bool {
  piece == @start or piece == @destination or @passes.any(pass => pass.piece == piece)
}

// Returns the end that a train leaves by, after it has passed `start` and then `passes`.
fn front_end(start: PieceId, passes: [Pass]) -> End {
  last = passes.last() else return End { piece: start, side: :signal_out }
  End { piece: last.piece, side: last.exit }
}

// What a path is, for the claims. These say it again without the code's helpers.

pub spec fn is_track_between(kind: Kind, one: Side, other: Side) -> Bool {
  match kind {
    :section => one == :a and other == :b
    :switch => one == :tip and other is :straight | :branch
    :crossing => (one == :a1 and other == :a2) or (one == :b1 and other == :b2)
    :signal => one == :signal_in and other == :signal_out
    :buffer => false
  }
}

// The pass follows the rails through its piece, and doesn't pass a signal that faces the train.
pub spec fn follows_rails(plan: Plan, pass: Pass) -> Bool {
  piece = plan.pieces.get(Int(pass.piece)) else return false
  pass.entry != :signal_in
    and (is_track_between(piece.kind, pass.entry, pass.exit)
      or is_track_between(piece.kind, pass.exit, pass.entry))
}

pub spec fn share_an_end(one: Pass, other: Pass) -> Bool {
  one.piece == other.piece
    and (one.entry == other.entry
      or one.entry == other.exit
      or one.exit == other.entry
      or one.exit == other.exit)
}

// The end that the train enters after it has made `count` of the passes.
pub spec fn end_ahead(plan: Plan, start: PieceId, passes: [Pass], count: Int) -> End? {
  last = passes.get(count - 1) else return joined_to(plan, End { piece: start, side: :signal_out })
  joined_to(plan, End { piece: last.piece, side: last.exit })
}

// Each pass begins at the end that's joined to where the last one finished.
pub spec fn is_run(plan: Plan, start: PieceId, passes: [Pass]) -> Bool {
  every i in 0..passes.size {
    end_ahead(plan, start, passes, i) == End { piece: passes[i].piece, side: passes[i].entry }
      and follows_rails(plan, passes[i])
      and every j in 0..i { not share_an_end(passes[j], passes[i]) }
  }
}

pub spec fn is_path(plan: Plan, path: Path) -> Bool {
  is_run(plan, path.start, path.passes)
    and end_ahead(plan, path.start, path.passes, path.passes.size)
      == End { piece: path.destination, side: :signal_in }
}

spec fn are_paths_from(plan: Plan, start: PieceId, paths: [Path]) -> Bool {
  paths.all_distinct(path => path)
    and every path in paths { path.start == start and is_path(plan, path) }
}

// A path gives a route for each overlap at its last signal, or just one if there are none.
pub spec fn routes_per_path(plan: Plan, path: Path) -> Int {
  count = plan.overlaps.count(overlap => overlap.signal == path.destination)
  if count == 0 { 1 } else { count }
}

pub spec fn count_of_routes(plan: Plan, paths: [Path]) -> Int {
  paths.sum(path => routes_per_path(plan, path))
}

// The claims say the limit again, and don't use `max_routes`. Otherwise a slip there would change
// the rule too, and they'd still be proved.
pub spec fn owners_limit() -> Int { 256 }

// It's a signal, and the different paths that begin at it give more routes than the limit.
pub spec fn has_too_many_routes(plan: Plan, id: PieceId) -> Bool {
  is_kind(plan, id, :signal) and any paths: List<Path> {
    are_paths_from(plan, id, paths) and count_of_routes(plan, paths) > owners_limit()
  }
}

// A train never leaves a piece the way it came, never goes from leg to leg, and never comes back
// to any piece but a crossing, as it would after a reversing loop.
pub proof fn no_path_reverses(plan: Plan, path: Path) {
  require is_path(plan, path)

  claim every pass in path.passes {
    pass.entry != pass.exit
      and not (pass.entry is :straight | :branch and pass.exit is :straight | :branch)
  }

  claim every i in 0..path.passes.size {
    every j in 0..i {
      if path.passes[i].piece == path.passes[j].piece {
        plan.pieces[path.passes[i].piece].kind == :crossing
      }
    }
  }
}

spec fn is_next_pass(plan: Plan, passes: [Pass], ahead: End, next: Pass) -> Bool {
  next.piece == ahead.piece
    and next.entry == ahead.side
    and follows_rails(plan, next)
    and every pass in passes { not share_an_end(pass, next) }
}

// Returns the ways through the piece ahead, for a train that has made `passes` so far.
fn next_passes(plan: Plan, passes: [Pass], ahead: End) -> List<Pass> {
  require ahead.side != :signal_in
  claim every next: Pass { result.has(next) == is_next_pass(plan, passes, ahead, next) }
  claim result.all_distinct(next => next)

  exits = plan.pieces[ahead.piece].kind.exits(ahead.side)
  exits
    .map(exit => Pass { piece: ahead.piece, entry: ahead.side, exit })
    .filter(next => not passes.any(pass => pass.shares_an_end_with(next)))
}

// Each overlap leads on from its signal as a path would, over at least one piece.
pub spec fn has_sound_overlaps(plan: Plan) -> Bool {
  every overlap in plan.overlaps {
    is_kind(plan, overlap.signal, :signal)
      and overlap.passes.size > 0
      and is_run(plan, overlap.signal, overlap.passes)
  }
}

spec fn leaves_by(passes: [Pass], exits: [End]) -> Bool {
  passes.size == exits.size
    and every i, pass in passes { pass.piece == exits[i].piece and pass.exit == exits[i].side }
}

// Follows a train from a signal, as it leaves each piece by the next of `exits`. Stops before the
// first one that it can't go on to.
pub fn follow(plan: Plan, start: PieceId, exits: [End]) -> List<Pass> {
  claim result.size <= exits.size and leaves_by(result, exits[..result.size])
  claim is_run(plan, start, result)
  claim if exits.get(result.size) is some(wrong) {
    every entry: Side {
      not is_run(plan, start, result + [Pass { piece: wrong.piece, entry, exit: wrong.side }])
    }
  }

  var passes = List<Pass>()
  for exit in exits {
    ahead = plan.across(front_end(start, passes))
    next = Pass { piece: exit.piece, entry: ahead.side, exit: exit.side }
    if ahead.side == :signal_in or not next_passes(plan, passes, ahead).has(next) { break }
    passes.push(next)
  }

  passes
}

// Returns every path from a signal, or stops as soon as it has more than `max_routes`. Where two
// part, the one that goes straight comes first.
fn paths_from(plan: Plan, start: PieceId) -> List<Path> {
  claim are_paths_from(plan, start, result)
  claim result.size > max_routes or every path: Path {
    if path.start == start and is_path(plan, path) { result.has(path) }
  }

  var paths = List<Path>(), unfinished: List<List<Pass>> = [[]]
  var looks_ahead = false, steps_since_path = 0
  while unfinished.pop() is some(passes) {
    invariant is_sound(plan, start, paths, unfinished)
    invariant misses_none(plan, start, paths, unfinished)
    invariant repeats_none(paths, unfinished)

    ahead = plan.across(front_end(start, passes))
    if ahead.side == :signal_in {
      proof run_ends(plan, paths, unfinished, Path { start, passes, destination: ahead.piece })
      paths.push(Path { start, passes, destination: ahead.piece })
      if paths.size > max_routes { break }
      steps_since_path = 0
      continue
    }

    // Looking ahead is slow on a long line, so the search first tries without. Once it must have
    // tried some end twice in vain, it starts over, to give up on each dead end at its first tip.
    steps_since_path += 1
    if not looks_ahead and steps_since_path > plan.joints.size {
      looks_ahead = true
      paths = []
      unfinished = [[]]
      continue
    }

    // The ways only multiply at a tip, so that's the place to give up on those that lead nowhere.
    if looks_ahead and ahead.side == :tip and not can_reach_signal(plan, passes, ahead) { continue }

    ways = next_passes(plan, passes, ahead)
    spec others = unfinished
    for at, next in reverse ways {
      invariant unfinished == others + longer_runs(passes, ways[at..])

      unfinished.push(passes + [next])
    }

    proof run_goes_on(plan, start, paths, others, passes, ahead, ways, unfinished)
  }

  paths
}

fn count_routes(plan: Plan, paths: [Path]) -> Int {
  claim result == count_of_routes(plan, paths)

  paths.sum(path => max(1, plan.overlaps.count(overlap => overlap.signal == path.destination)))
}

// Returns the paths from the plan's signals, and the signals that have too many routes.
pub fn all_paths(plan: Plan) -> Traced {
  claim every id: PieceId { result.crowded.has(id) == has_too_many_routes(plan, id) }
  claim every i in 1..result.crowded.size { Int(result.crowded[i - 1]) < Int(result.crowded[i]) }

  claim result.paths.all_distinct(path => path)
  claim every path in result.paths { is_path(plan, path) and is_kind(plan, path.start, :signal) }
  claim every path: Path {
    if is_kind(plan, path.start, :signal) and is_path(plan, path) {
      result.paths.has(path) or result.crowded.has(path.start)
    }
  }

  claim every id: PieceId {
    result.crowded.has(id)
      or count_of_routes(plan, result.paths.filter(path => path.start == id)) <= owners_limit()
  }

  var paths = List<Path>(), crowded = List<PieceId>()
  for id: PieceId, piece in plan.pieces {
    invariant every path in paths { Int(path.start) < id }
    invariant every other: PieceId {
      crowded.has(other) == (Int(other) < id and has_too_many_routes(plan, other))
    }

    invariant every path: Path {
      if Int(path.start) < id and is_kind(plan, path.start, :signal) and is_path(plan, path) {
        paths.has(path) or crowded.has(path.start)
      }
    }

    invariant every other: PieceId {
      crowded.has(other)
        or count_of_routes(plan, paths.filter(path => path.start == other)) <= owners_limit()
    }

    if piece.kind != :signal { continue }
    found = paths_from(plan, id)
    proof counts_the_paths(plan, id, found)
    prove paths.filter(path => path.start == id).size == 0
    prove found.filter(path => path.start == id) == found
    prove every other: PieceId {
      other == id or found.filter(path => path.start == other).size == 0
    }

    if count_routes(plan, found) > max_routes { crowded.push(id) }
    if found.size <= max_routes { paths.append(found) }
  }

  Traced { paths, crowded }
}
