// Flank protection: keeps stray cars from rolling into a path from the side.
import ./plan { End, PieceId, Plan, Setting, is_consistent }
import ./tracing { Path }

// Each list is in the order of the search, so the nearest come first.
pub data Flank {
  switches: List<Setting> = [],      // turned away from the path
  signals: List<PieceId> = [],       // facing the path, with no such switch in between
  open_buffers: List<PieceId> = [],  // ending tracks that have neither
}

// Returns the ends by which a car can enter a piece and not be kept from leaving it by `outlet`.
fn inlets(plan: Plan, outlets: Set<End>, outlet: End) -> List<End> {
  // The search ends at a signal that faces the path, and at a switch that can be turned away. One
  // whose legs both lead into the path (a Zwieschutzweiche) can't be, so the search goes on.
  if outlet.side == :signal_out or turned_away(outlets, outlet) is not none { return [] }
  plan.pieces[outlet.piece].kind.exits(outlet.side).map(side => End { piece: outlet.piece, side })
}

// Returns the setting that keeps cars from `outlet`, if it's a leg whose other leg is harmless.
fn turned_away(outlets: Set<End>, outlet: End) -> Setting? {
  away = (try outlet.side.position()).opposite()
  if outlets.has(End { piece: outlet.piece, side: away.leg }) { return none }
  Setting { switch: outlet.piece, position: away }
}

// Returns the outlets: the ends of other pieces from which a car rolls into the side of the path,
// past no signal and no switch that could stop it.
fn find_outlets(plan: Plan, path: Path) -> Set<End> {
  claim every outlet in result { not path.includes(outlet.piece) }

  var outlets = Set<End>(), pending = Deque<End>()
  for pass in path.passes {
    for side in plan.pieces[pass.piece].kind.sides() {
      pending.push_back(End { piece: pass.piece, side })
    }
  }

  while pending.pop_front() is some(inlet) {
    outlet = plan.across(inlet)
    if path.includes(outlet.piece) or outlets.has(outlet) { continue }
    outlets.add(outlet)
    for end in inlets(plan, outlets, outlet) { pending.push_back(end) }
  }

  outlets
}

pub fn protect(plan: Plan, path: Path) -> Flank {
  // Protecting a path never throws a switch under its train, or asks for a switch both ways.
  claim every setting in result.switches { not path.includes(setting.switch) }
  claim is_consistent(result.switches)

  outlets = find_outlets(plan, path)
  var flank = Flank {}
  for outlet in outlets {
    invariant every setting in flank.switches {
      outlets.has(End { piece: setting.switch, side: setting.position.opposite().leg })
        and not outlets.has(End { piece: setting.switch, side: setting.position.leg })
    }

    if turned_away(outlets, outlet) is some(setting) { flank.switches.push(setting) }
    if outlet.side == :signal_out { flank.signals.push(outlet.piece) }
    if plan.pieces[outlet.piece].kind == :buffer { flank.open_buffers.push(outlet.piece) }
  }

  flank
}
