// Flank protection: keeps stray cars from rolling into a path from the side.
part proofs/flank

import ./plan { End, Pass, PieceId, Plan, Setting, Side, is_consistent, is_end_of, joined_to }
import ./stray_cars {
  Distance, has_rails, holds_cars, is_beside, leads_in, lets_through, roll_one_piece, rolls_in,
  rolls_in_within, runs_through,
}
import ./tracing { Path }

// Each list is in the order of the search, so the nearest come first.
pub data Flank {
  switches: List<Setting> = [],          // turned away from the path
  signals: List<PieceId> = [],           // facing the path, with no such switch in between
  unprotected_from: List<PieceId> = [],  // sections and buffers with neither in between
}

// Returns the ends by which a car can enter a piece and not be kept from leaving it by `outlet`.
fn inlets(plan: Plan, outlets: Set<End>, outlet: End) -> List<End> {
  proved require outlets.has(outlet)
  claim every end: End {
    result.has(end) == (opens_onto(plan, end, outlet) and only_leads_to(plan, outlets, end))
  }

  // The search ends at a signal that faces the path, and at a switch that can be turned away. One
  // whose legs both lead into the path (a Zwieschutzweiche) can't be, so the search goes on.
  if outlet.side == :signal_out or turned_away(outlets, outlet) is not none { return [] }
  plan.pieces[outlet.piece].kind.exits(outlet.side).map(side => End { piece: outlet.piece, side })
}

// Returns the setting that keeps cars from `outlet`, if it's a leg whose other leg is harmless.
fn turned_away(outlets: Set<End>, outlet: End) -> Setting? {
  away = (try outlet.side.position()).opposite()
  if outlets.has(End { piece: outlet.piece, side: away.leg }) { return none }
  Setting { switch: outlet.piece, position: away }
}

// Returns the outlets: the ends of other pieces from which a car rolls into the side of the path,
// past no signal and no switch that could stop it.
fn find_outlets(plan: Plan, path: Path) -> Set<End> {
  claim every end: End { result.has(end) == rolls_in(plan, path, end) }

  var outlets = Set<End>(), pending = Deque<End>()
  for at, pass in path.passes {
    invariant every end: End {
      pending.items().has(end)
        == (is_end_of(plan.pieces, end) and path.passes[..at].any(done => done.piece == end.piece))
    }

    for side in plan.pieces[pass.piece].kind.sides() {
      pending.push_back(End { piece: pass.piece, side })
    }
  }

  while pending.pop_front() is some(inlet) {
    invariant every end in outlets { rolls_in(plan, path, end) }
    invariant every end in pending { is_inlet(plan, path, outlets, end) }
    invariant every end: End {
      if is_inlet(plan, path, outlets, end) {
        pending.items().has(end) or is_searched(plan, path, outlets, end)
      }
    }

    outlet = plan.across(inlet)
    if path.includes(outlet.piece) or outlets.has(outlet) { continue }
    proof roll_one_piece(plan, path, outlet)

    // Whatever this outlet makes into an inlet is added to `pending`.
    spec known = outlets
    spec waiting = pending.items()
    outlets.add(outlet)
    found = inlets(plan, outlets, outlet)
    for at, end in found {
      invariant pending.items() == waiting + found[..at]

      pending.push_back(end)
    }

    prove pending.items() == waiting + found
    prove every end: End {
      pending.items().has(end) == (waiting.has(end) or found.has(end))
    }

    prove every end: End {
      pending.items().has(end)
        == (waiting.has(end)
          or (opens_onto(plan, end, outlet) and only_leads_to(plan, outlets, end)))
    }

    prove every end: End {
      if is_inlet(plan, path, outlets, end) {
        is_inlet(plan, path, known, end) or pending.items().has(end)
      }
    }

    prove every end: End {
      if is_searched(plan, path, known, end) { is_searched(plan, path, outlets, end) }
    }

    prove is_searched(plan, path, outlets, inlet)
  }

  proof finds_every_outlet(plan, path, outlets)
  outlets
}

// The flank has all that can keep a stray car out of the path, and nothing else.
pub spec fn protects(plan: Plan, path: Path, flank: Flank) -> Bool {
  turns_away(plan, path, flank.switches)
    and (every id: PieceId {
      flank.signals.has(id) == rolls_in(plan, path, End { piece: id, side: :signal_out })
    })
    and every id: PieceId {
      flank.unprotected_from.has(id)
        == (holds_cars(plan, id)
          and (rolls_in(plan, path, End { piece: id, side: :a })
            or rolls_in(plan, path, End { piece: id, side: :b })))
    }
}

// A switch is set just if one of its legs sends a car into the path and the other doesn't, and then
// it's set to the one that doesn't.
pub spec fn turns_away(plan: Plan, path: Path, settings: [Setting]) -> Bool {
  every switch: PieceId {
    by_straight = rolls_in(plan, path, End { piece: switch, side: :straight })
    by_branch = rolls_in(plan, path, End { piece: switch, side: :branch })
    settings.has(Setting { switch, position: :straight }) == (by_branch and not by_straight)
      and settings.has(Setting { switch, position: :branch }) == (by_straight and not by_branch)
  }
}

pub fn protect(plan: Plan, path: Path) -> Flank {
  // Protecting a path never throws a switch under its train, or asks for a switch both ways.
  claim every setting in result.switches { is_beside(path, setting.switch) }
  claim is_consistent(result.switches)
  claim protects(plan, path, result)

  outlets = find_outlets(plan, path)
  prove every end in outlets { is_beside(path, end.piece) and is_end_of(plan.pieces, end) }

  var flank = Flank {}
  for outlet in outlets {
    invariant every setting: Setting {
      unsafe = End { piece: setting.switch, side: setting.position.opposite().leg }
      safe = End { piece: setting.switch, side: setting.position.leg }
      flank.switches.has(setting)
        == (outlets.has(unsafe) and not _rest.has(unsafe) and not outlets.has(safe))
    }

    invariant every id: PieceId {
      end = End { piece: id, side: :signal_out }
      flank.signals.has(id) == (outlets.has(end) and not _rest.has(end))
    }

    invariant every id: PieceId {
      a = End { piece: id, side: :a }
      b = End { piece: id, side: :b }
      flank.unprotected_from.has(id)
        == ((outlets.has(a) and not _rest.has(a)) or (outlets.has(b) and not _rest.has(b)))
    }

    if turned_away(outlets, outlet) is some(setting) { flank.switches.push(setting) }
    if outlet.side == :signal_out { flank.signals.push(outlet.piece) }
    if plan.pieces[outlet.piece].kind is :section | :buffer {
      flank.unprotected_from.push_unique(outlet.piece)
    }
  }

  flank
}

// The car goes where the flank's switches send it, and stops at the flank's signals. Other switches
// may lie either way, and a car that comes from a leg gets through even if the switch is against
// it.
pub spec fn obeys(flank: Flank, pass: Pass) -> Bool {
  not (pass.entry == :signal_in and flank.signals.has(pass.piece))
    and every setting in flank.switches {
      if setting.switch == pass.piece and pass.entry == :tip { pass.exit == setting.position.leg }
    }
}

// A car rolls out of `from`, makes `passes` beside the path, and then runs into its side.
pub spec fn gets_in(plan: Plan, path: Path, flank: Flank, from: End, passes: [Pass]) -> Bool {
  if not is_beside(path, from.piece) { return false }
  entry = joined_to(plan, from) else return false
  pass = passes.first() else return runs_through(path, entry.piece)
  pass.piece == entry.piece
    and pass.entry == entry.side
    and has_rails(plan, entry, pass.exit)
    and obeys(flank, pass)
    and gets_in(plan, path, flank, End { piece: pass.piece, side: pass.exit }, passes[1..])
}

// A stray car is kept out, unless nothing could have kept it out: one that gets in has passed no
// signal that faced it, and no switch that could have turned it away. If it came from a buffer, or
// was standing on a section, the route warns of that place.
// - This leaves out a car that comes in through one of the route's own two signals.
pub proof fn stray_cars_are_kept_out(
  plan: Plan,
  path: Path,
  flank: Flank,
  from: End,
  passes: [Pass],
) {
  require protects(plan, path, flank) and gets_in(plan, path, flank, from, passes)
  claim rolls_in(plan, path, from)
  claim every pass in passes { pass.entry != :signal_in }
  claim every pass in passes {
    if pass.entry == :tip {
      rolls_in(plan, path, End { piece: pass.piece, side: :straight })
        and rolls_in(plan, path, End { piece: pass.piece, side: :branch })
    }
  }

  claim if holds_cars(plan, from.piece) { flank.unprotected_from.has(from.piece) }
  decreases passes.size

  if passes.first() is some(pass) {
    stray_cars_are_kept_out(
      plan,
      path,
      flank,
      End { piece: pass.piece, side: pass.exit },
      passes[1..],
    )

    // Had this piece been able to stop the car, the flank would have used it.
    prove leads_in(plan, path, End { piece: pass.piece, side: pass.entry })
  }

  roll_one_piece(plan, path, from)
}
