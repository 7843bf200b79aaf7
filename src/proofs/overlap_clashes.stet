// Why one set of settings can stand for all of the paths to a signal.
part of overlap_clashes

// `needed` has each signal that has an overlap, with what the paths to it need of the switches.
spec fn are_needed(plan: Plan, paths: [Path], needed: Set<(PieceId, Setting)>) -> Bool {
  every signal: PieceId {
    every setting: Setting {
      needed.has((signal, setting))
        == ((any overlap in plan.overlaps { overlap.signal == signal }) and any path in paths {
          path.destination == signal and needs_setting(plan, path, setting)
        })
    }
  }
}

proof fn clashes_by_a_setting(
  plan: Plan,
  paths: [Path],
  needed: Set<(PieceId, Setting)>,
  overlap: Overlap,
  settings: [Setting],
) {
  require are_needed(plan, paths, needed) and plan.overlaps.has(overlap)
  require are_overlap_settings(overlap.passes, settings)
  claim (any setting in settings { needed.has((overlap.signal, setting.opposite())) })
    == any path in paths { clashes_with(plan, overlap, path) }
}
