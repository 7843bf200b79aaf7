// Words the refusal of a plan. The mistakes in its text are worded by plan_file, as it finds them.
import ./acceptance { Refusal }
import ./address_clashes { AddressClash }
import ./overlap_clashes { OverlapClash }
import ./plan { PieceId, Plan }
import ./plan_file { Mistake }
import ./tracing { max_routes }

pub const no_routes = "the plan has no routes, so nothing was written"

// Returns the line that follows the list of mistakes.
pub fn summary(mistakes: [Mistake]) -> Text {
  "the plan has {mistakes.size.with_noun("mistake", "mistakes")}, so nothing was written"
}

// Returns the mistakes in the order of their lines.
pub fn mistakes_for(plan: Plan, refusal: Refusal) -> List<Mistake> {
  match refusal {
    :overlap_clashes(clashes) => clashes.map(clash => switch_needed_both_ways(plan, clash))
    :address_clashes(clashes) =>
      clashes.map(clash => address_needed_both_ways(plan, clash)).sorted_by(mistake => mistake.line)
    :too_many_routes(signals) => signals.map(signal => too_many_routes(plan, signal))
  }
}

fn switch_needed_both_ways(plan: Plan, clash: OverlapClash) -> Mistake {
  signal = plan.full_name(clash.overlap.signal)
  Mistake {
    line: clash.overlap.line,
    message: "a route to {signal} would need {plan.full_name(clash.switch)} both ways",
  }
}

// Blames the later of the two `address` lines.
fn address_needed_both_ways(plan: Plan, clash: AddressClash) -> Mistake {
  route =
    "a route from {plan.full_name(clash.path.start)} to {plan.full_name(clash.path.destination)}"
  settings = "{plan.full_name(clash.straight)} straight and {plan.full_name(clash.branch)} branch"
  Mistake {
    line: max(plan.addresses[clash.straight].line, plan.addresses[clash.branch].line),
    message: "{route} would need {settings}, but both have the address {clash.address}",
  }
}

fn too_many_routes(plan: Plan, signal: PieceId) -> Mistake {
  fault = "more than {max_routes} routes begin at {plan.full_name(signal)}"
  Mistake {
    line: plan.pieces[signal].line,
    message: "{fault}, so a signal is probably missing or reversed",
  }
}
