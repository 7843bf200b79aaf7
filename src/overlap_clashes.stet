// Finds the overlaps that need a switch one way, where a route to their signal needs it the other.
part proofs/overlap_clashes

import ./plan { Overlap, PieceId, Plan, Setting, is_kind }
import ./routes { are_overlap_settings, bare_route, clashes_with, needs_setting, overlap_settings }
import ./tracing { Path, has_sound_overlaps, is_path }

// An overlap needs `switch` one way, and a route to its signal needs it the other way.
pub data OverlapClash { overlap: Overlap, switch: PieceId }

pub spec fn has_an_overlap_clash(plan: Plan) -> Bool {
  any path: Path {
    is_kind(plan, path.start, :signal)
      and is_path(plan, path)
      and any overlap in plan.overlaps { clashes_with(plan, overlap, path) }
  }
}

// Names the first switch of each overlap that a route along one of the paths needs the other way.
pub fn find(plan: Plan, paths: [Path]) -> List<OverlapClash> {
  proved require every path in paths { is_kind(plan, path.start, :signal) and is_path(plan, path) }
  proved require has_sound_overlaps(plan)
  claim result.is_empty() == every path in paths {
    every overlap in plan.overlaps { not clashes_with(plan, overlap, path) }
  }

  // Has each signal with every setting of a route that ends there.
  var needed = Set<(PieceId, Setting)>()
  for at, path in paths {
    invariant are_needed(plan, paths[..at], needed)

    if not plan.overlaps.any(overlap => overlap.signal == path.destination) { continue }
    settings = bare_route(plan, path).settings()
    prove every setting: Setting { settings.has(setting) == needs_setting(plan, path, setting) }
    spec before = needed
    for count, setting in settings {
      invariant every signal: PieceId {
        every each: Setting {
          needed.has((signal, each))
            == (before.has((signal, each))
              or (signal == path.destination and settings[..count].has(each)))
        }
      }

      needed.add((path.destination, setting))
    }
  }

  var clashes = List<OverlapClash>()
  for at, overlap in plan.overlaps {
    invariant clashes.is_empty() == every done in plan.overlaps[..at] {
      every path in paths { not clashes_with(plan, done, path) }
    }

    settings = overlap_settings(overlap)
    proof clashes_by_a_setting(plan, paths, needed, overlap, settings)
    if settings.first_where(each => needed.has((overlap.signal, each.opposite())))
        is some(setting) {
      clashes.push(OverlapClash { overlap, switch: setting.switch })
    }
  }

  clashes
}
