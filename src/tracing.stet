// Traces the paths that lead from a signal to the next one that faces the train.
import ./plan { End, PieceId, Plan, Side }

// A train's way through one piece.
pub data Pass { piece: PieceId, entry: Side, exit: Side }

// `passes` has every piece between the two signals, including signals that face the other way.
pub data Path { start: PieceId, passes: List<Pass>, destination: PieceId }

// Returns true if the path passes this piece, or begins or ends at it.
pub fn Path.includes(self, piece: PieceId) -> Bool {
  piece == @start or piece == @destination or @passes.any(pass => pass.piece == piece)
}

fn Pass.has_side(self, side: Side) -> Bool { @entry == side or @exit == side }

// A path never uses an end twice. That rules out passing a switch twice, as in a reversing loop,
// but lets a figure of eight use both tracks of its crossing.
fn Pass.overlaps(self, other: Pass) -> Bool {
  @piece == other.piece and (@has_side(other.entry) or @has_side(other.exit))
}

// Returns the end that a train leaves by, after it has passed `start` and then `passes`.
fn front_end(start: PieceId, passes: [Pass]) -> End {
  last = passes.last() else return End { piece: start, side: :signal_out }
  End { piece: last.piece, side: last.exit }
}

// Returns every path from a signal. Where two part, the one that goes straight comes first.
pub fn paths_from(plan: Plan, start: PieceId) -> List<Path> {
  var paths = List<Path>(), unfinished: List<List<Pass>> = [[]]
  while unfinished.pop() is some(passes) {
    ahead = plan.across(front_end(start, passes))
    if ahead.side == :signal_in {
      paths.push(Path { start, passes, destination: ahead.piece })
      continue
    }

    for exit in reverse plan.pieces[ahead.piece].kind.exits(ahead.side) {
      next = Pass { piece: ahead.piece, entry: ahead.side, exit }
      if not passes.any(pass => pass.overlaps(next)) { unfinished.push(passes + [next]) }
    }
  }

  paths
}

// Returns the paths from every signal, in the order in which the signals are declared.
pub fn all_paths(plan: Plan) -> List<Path> {
  var paths = List<Path>()
  for id: PieceId, piece in plan.pieces {
    if piece.kind == :signal { paths.append(paths_from(plan, id)) }
  }

  paths
}
