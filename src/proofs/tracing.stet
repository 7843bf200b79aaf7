// Why the search from a signal finds each path once. `runs` are the unfinished ones.
part of tracing

spec fn is_sound(plan: Plan, start: PieceId, paths: [Path], runs: [List<Pass>]) -> Bool {
  (every path in paths { path.start == start and is_path(plan, path) })
    and every run in runs { is_run(plan, start, run) }
}

spec fn misses_none(plan: Plan, start: PieceId, paths: [Path], runs: [List<Pass>]) -> Bool {
  every path: Path {
    if path.start == start and is_path(plan, path) {
      paths.has(path) or any run in runs { run.is_prefix_of(path.passes) }
    }
  }
}

// No run can lead to a path that has been found, or to one that another run leads to.
spec fn repeats_none(paths: [Path], runs: [List<Pass>]) -> Bool {
  paths.all_distinct(path => path)
    and (every path in paths {
      every run in runs { not run.is_prefix_of(path.passes) }
    })
    and every i in 0..runs.size {
      every j in 0..runs.size {
        if i != j { not runs[i].is_prefix_of(runs[j]) }
      }
    }
}

spec fn longer_runs(run: [Pass], ways: [Pass]) -> [List<Pass>] {
  ways.reversed().map(next => run + [next])
}

// A path that begins with `run` goes on as the track does, and ends at the first facing signal.
proof fn path_goes_on(plan: Plan, path: Path, run: [Pass]) {
  require is_path(plan, path) and run.is_prefix_of(path.passes)

  claim end_ahead(plan, path.start, run, run.size)
    == end_ahead(plan, path.start, path.passes, run.size)
  claim if run.size == path.passes.size {
    run == path.passes
  } else {
    next = path.passes[run.size]
    end_ahead(plan, path.start, run, run.size) == End { piece: next.piece, side: next.entry }
      and follows_rails(plan, next)
      and (every pass in run { not share_an_end(pass, next) })
      and (run + [next]).is_prefix_of(path.passes)
  }
}

// The last run has reached a signal, and becomes the path `found`.
proof fn run_ends(plan: Plan, paths: [Path], others: [List<Pass>], found: Path) {
  require is_path(plan, found)
  require misses_none(plan, found.start, paths, others + [found.passes])
  require repeats_none(paths, others + [found.passes])
  claim misses_none(plan, found.start, paths + [found], others)
  claim repeats_none(paths + [found], others)

  // No other path begins with this one.
  prove every path: Path {
    if path.start == found.start
        and is_path(plan, path)
        and found.passes.is_prefix_of(path.passes) {
      path == found
    }
  } by {
    path_goes_on(plan, path, found.passes)
  }
}

// The last run is replaced by one for each of the `ways` through the piece ahead.
proof fn run_goes_on(
  plan: Plan,
  start: PieceId,
  paths: [Path],
  others: [List<Pass>],
  run: [Pass],
  ahead: End,
  ways: [Pass],
  runs: [List<Pass>],
) {
  require end_ahead(plan, start, run, run.size) == ahead and ahead.side != :signal_in
  require every next: Pass { ways.has(next) == is_next_pass(plan, run, ahead, next) }
  require ways.all_distinct(next => next)
  require runs == others + longer_runs(run, ways)
  require is_sound(plan, start, paths, others + [run])
  require misses_none(plan, start, paths, others + [run])
  require repeats_none(paths, others + [run])
  claim is_sound(plan, start, paths, runs)
  claim misses_none(plan, start, paths, runs)
  claim repeats_none(paths, runs)

  prove every i in 0..ways.size { runs[runs.size - 1 - i] == run + [ways[i]] }
  prove every path: Path {
    if path.start == start and is_path(plan, path) and run.is_prefix_of(path.passes) {
      any longer in runs { longer.is_prefix_of(path.passes) }
    }
  } by {
    path_goes_on(plan, path, run)
  }
}

// A search that ended within the limit has every path, so no list of them can be longer.
proof fn counts_the_paths(plan: Plan, start: PieceId, found: List<Path>) {
  require is_kind(plan, start, :signal) and are_paths_from(plan, start, found)
  require found.size > owners_limit() or every path: Path {
    if path.start == start and is_path(plan, path) { found.has(path) }
  }

  claim has_too_many_routes(plan, start) == (count_of_routes(plan, found) > owners_limit())

  prove count_of_routes(plan, found) >= found.size
  prove every paths: List<Path> {
    if found.size <= owners_limit() and are_paths_from(plan, start, paths) {
      count_of_routes(plan, paths) <= count_of_routes(plan, found)
    }
  } by {
    some_paths_give_fewer_routes(plan, paths, found)
  }
}

proof fn some_paths_give_fewer_routes(plan: Plan, paths: [Path], found: [Path]) {
  require paths.all_distinct(path => path) and every path in paths { found.has(path) }
  claim count_of_routes(plan, paths) <= count_of_routes(plan, found)
  decreases paths.size

  if paths.first() is some(first) and found.find(first) is some(at) {
    some_paths_give_fewer_routes(plan, paths[1..], found.without(at))
  }
}
