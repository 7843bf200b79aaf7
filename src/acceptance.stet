// Decides whether a plan that was read without mistakes can have its routes, and returns them.
import ./address_clashes { AddressClash, has_an_address_clash, undoes_itself }
import ./overlap_clashes { OverlapClash, has_an_overlap_clash }
import ./plan { PieceId, Plan, is_kind }
import ./routes { Route, are_all_routes }
import ./tracing { Path, has_sound_overlaps, has_too_many_routes, is_path, owners_limit }

pub type Refusal =
  | overlap_clashes(List<OverlapClash>)  // one for each such overlap, in their order
  | address_clashes(List<AddressClash>)  // one for each such address
  | too_many_routes(List<PieceId>)       // the signals, in the order in which they're declared

// Fails with the first of these kinds of refusal that applies.
pub fn all_routes(plan: Plan) -> List<Route> {
  proved require has_sound_overlaps(plan)
  claim fails
    == (has_an_overlap_clash(plan)
      or has_an_address_clash(plan)
      or any id: PieceId { has_too_many_routes(plan, id) })
  claim if fails Refusal(refusal) {
    match refusal {
      :overlap_clashes(clashes) => clashes.size > 0 and has_an_overlap_clash(plan)
      :address_clashes(clashes) => clashes.size > 0 and has_an_address_clash(plan)
      :too_many_routes(signals) => (every id: PieceId {
        signals.has(id) == has_too_many_routes(plan, id)
      }) and every i in 1..signals.size { Int(signals[i - 1]) < Int(signals[i]) }
    }
  }

  claim if succeeds {
    result.is_empty() == every path: Path {
      not (is_kind(plan, path.start, :signal) and is_path(plan, path))
    }
  }

  claim if succeeds { are_all_routes(plan, result) }
  claim if succeeds {
    every route in result { not undoes_itself(plan, route) }
  }

  claim if succeeds {
    every id: PieceId {
      result.count(route => route.path.start == id) <= owners_limit()
    }
  }

  traced = tracing.all_paths(plan)
  overlaps = overlap_clashes.find(plan, traced.paths)
  if not overlaps.is_empty() { fail Refusal.overlap_clashes(overlaps) }
  addresses = address_clashes.find(plan, traced.paths)
  if not addresses.is_empty() { fail Refusal.address_clashes(addresses) }
  if not traced.crowded.is_empty() { fail Refusal.too_many_routes(traced.crowded) }

  routes.build(plan, traced.paths)
}
