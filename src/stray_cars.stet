// Where a stray car can roll. This is only for the claims, and uses none of the search's helpers.
import ./plan { End, PieceId, Plan, Side, is_kind, joined_to }
import ./tracing { Path, is_track_between }

pub spec fn runs_through(path: Path, piece: PieceId) -> Bool {
  any pass in path.passes { pass.piece == piece }
}

// The piece is neither under the train nor one of its two signals.
pub spec fn is_beside(path: Path, piece: PieceId) -> Bool {
  piece != path.start and piece != path.destination and not runs_through(path, piece)
}

// A stray car can come from here. It was left on a section, or came over the edge of the layout.
pub spec fn holds_cars(plan: Plan, piece: PieceId) -> Bool {
  is_kind(plan, piece, :section) or is_kind(plan, piece, :buffer)
}

// Rails lead from `entry` to the `exit` end of the same piece.
pub spec fn has_rails(plan: Plan, entry: End, exit: Side) -> Bool {
  piece = plan.pieces.get(Int(entry.piece)) else return false
  is_track_between(piece.kind, entry.side, exit) or is_track_between(piece.kind, exit, entry.side)
}

// Neither a buffer nor a signal can stop a car that comes in at `entry`.
pub spec fn lets_through(plan: Plan, entry: End) -> Bool {
  piece = plan.pieces.get(Int(entry.piece)) else return false
  piece.kind != :buffer and entry.side != :signal_in
}

pub spec fn rolls_in_within(plan: Plan, path: Path, from: End, joints: Int) -> Bool {
  decreases joints

  if joints <= 0 or not is_beside(path, from.piece) { return false }
  entry = joined_to(plan, from) else return false
  runs_through(path, entry.piece)
    or (lets_through(plan, entry) and every exit: Side {
      if has_rails(plan, entry, exit) {
        rolls_in_within(plan, path, End { piece: entry.piece, side: exit }, joints - 1)
      }
    })
}

pub spec data Distance { joints: Int }

// A car that rolls out of `from` runs into the side of the path, however the switches ahead of it
// lie, and meets no signal that faces it. So if it's to be stopped, that has to be done earlier.
pub spec fn rolls_in(plan: Plan, path: Path, from: End) -> Bool {
  any distance: Distance { rolls_in_within(plan, path, from, distance.joints) }
}

// The same is true of a car that comes in at `entry`.
pub spec fn leads_in(plan: Plan, path: Path, entry: End) -> Bool {
  runs_through(path, entry.piece)
    or (lets_through(plan, entry) and every exit: Side {
      if has_rails(plan, entry, exit) {
        rolls_in(plan, path, End { piece: entry.piece, side: exit })
      }
    })
}

// `rolls_in` can be followed a piece at a time.
pub proof fn roll_one_piece(plan: Plan, path: Path, from: End) {
  claim rolls_in(plan, path, from)
    == (is_beside(path, from.piece)
      and joined_to(plan, from) is some(entry)
      and leads_in(plan, path, entry))

  if is_beside(path, from.piece) and joined_to(plan, from) is some(entry) {
    if runs_through(path, entry.piece) {
      is_far_enough(plan, path, from, Distance { joints: 1 })
    } else if leads_in(plan, path, entry) {
      // There's one way on, or two from a tip. The longer of them sets the distance.
      one = End { piece: entry.piece, side: first_exit(entry.side) }
      other = if entry.side == :tip { End { piece: entry.piece, side: :branch } } else { one }
      prove has_rails(plan, entry, one.side) and has_rails(plan, entry, other.side)
      prove every exit: Side {
        if has_rails(plan, entry, exit) { exit == one.side or exit == other.side }
      }

      prove every first: Distance {
        every second: Distance {
          if rolls_in_within(plan, path, one, first.joints)
              and rolls_in_within(plan, path, other, second.joints) {
            rolls_in(plan, path, from)
          }
        }
      } by {
        longer = max(first.joints, second.joints)
        further_will_do(plan, path, one, first.joints, longer)
        further_will_do(plan, path, other, second.joints, longer)
        is_far_enough(plan, path, from, Distance { joints: longer + 1 })
      }
    }
  }
}

spec fn first_exit(entry: Side) -> Side {
  match entry {
    :a => :b
    :b => :a
    :tip => :straight
    :straight | :branch => :tip
    :a1 => :a2
    :a2 => :a1
    :b1 => :b2
    :b2 => :b1
    :signal_in => :signal_out
    :signal_out => :signal_in
  }
}

proof fn is_far_enough(plan: Plan, path: Path, from: End, distance: Distance) {
  require rolls_in_within(plan, path, from, distance.joints)
  claim rolls_in(plan, path, from)
}

proof fn further_will_do(plan: Plan, path: Path, from: End, joints: Int, more: Int) {
  require rolls_in_within(plan, path, from, joints) and joints <= more
  claim rolls_in_within(plan, path, from, more)
  decreases joints

  if joined_to(plan, from) is some(entry) and not runs_through(path, entry.piece) {
    prove every exit: Side {
      if has_rails(plan, entry, exit) {
        rolls_in_within(plan, path, End { piece: entry.piece, side: exit }, more - 1)
      }
    } by {
      further_will_do(plan, path, End { piece: entry.piece, side: exit }, joints - 1, more - 1)
    }
  }
}
