// signalbox PLAN --out FOLDER
import cli
import io
import system
import ./acceptance
import ./address_clashes { has_an_address_clash, undoes_itself }
import ./conflicts { RouteTable }
import ./listing { Listing, lists_table }
import ./overlap_clashes { has_an_overlap_clash }
import ./plan { PieceId, is_kind }
import ./plan_file { InvalidPlan, Mistake }
import ./refusals
import ./routes { are_all_routes }
import ./saving { save, would_overwrite }
import ./tracing { has_sound_overlaps, has_too_many_routes, is_path, owners_limit }

// Reads a model railway's track plan, and writes its routes.
data Options {
  plan: cli.File,  // the track plan
  out: cli.File,   // the folder for the results, which is made if it's missing
}

Options is cli.Cli { plan as "PLAN", out as "-o --out FOLDER" }

const exit_invalid_plan: u8 = 1
const exit_unreadable: u8 = 2
const exit_not_written: u8 = 3

// Nothing is written unless the plan was read without mistakes, and then it's that plan's routes.
claim before save(_, table, listing) {
  any plan_file.parse(text) returned plan {
    (any io.read_text(_, _) returned contents { contents == text })
      and has_sound_overlaps(plan)
      and are_all_routes(plan, table.routes)
      and lists_table(plan, table, listing)
  }
}

// Earlier results are never replaced by empty ones, or by more routes than an operator could use.
claim before save(_, table, listing) {
  listing.routes.size > 0 and every signal: PieceId {
    table.routes.count(route => route.path.start == signal) <= owners_limit()
  }
}

// No route's command for one switch throws another of its switches the wrong way.
claim before save(_, table, _) {
  any plan_file.parse(_) returned plan {
    are_all_routes(plan, table.routes)
      and every route in table.routes { not undoes_itself(plan, route) }
  }
}

claim never uses files except [files.read, save]

fn report(exit_code: u8, message: Str) -> u8 {
  io.report(exit_code, "signalbox: {system.unquoted_line(message)}")
}

fn report_mistakes(mistakes: [Mistake]) -> u8 {
  for mistake in mistakes {
    Log.line("line {mistake.line}: {system.unquoted_line(mistake.message)}")
  }

  report(exit_invalid_plan, refusals.summary(mistakes))
}

fn main() -> u8 {
  // A plan that was read without mistakes is refused if it has no route, far too many, or one that
  // would need a switch or an address both ways. Any other goes on to be saved, unless that might
  // overwrite it.
  claim after plan_file.parse(_) returned plan {
    has_a_route = any path: tracing.Path {
      is_kind(plan, path.start, :signal) and is_path(plan, path)
    }

    if not has_a_route
        or has_an_overlap_clash(plan)
        or has_an_address_clash(plan)
        or any id: PieceId { has_too_many_routes(plan, id) } {
      result == 1
    } else {
      save called or would_overwrite returned true or would_overwrite failed _
    }
  }

  options = cli.read<Options>("signalbox") catch e { return cli.report(e) }
  text = io.read_text(options.plan.path()) catch e { return report(exit_unreadable, "{e}") }
  plan = plan_file.parse(text) catch InvalidPlan { mistakes } { return report_mistakes(mistakes) }
  found = acceptance.all_routes(plan) catch refusal {
    return report_mistakes(refusals.mistakes_for(plan, refusal))
  }

  if found.is_empty() { return report(exit_invalid_plan, refusals.no_routes) }

  folder = options.out.path()
  is_at_risk = would_overwrite(options.plan.path(), folder) catch e {
    return report(exit_not_written, "{e}")
  }

  if is_at_risk {
    return cli.report(cli.invalid("signalbox", "the results would overwrite the plan"))
  }

  table = RouteTable(found)
  listing = Listing(plan, table)
  save(folder, table, listing) catch e { return report(exit_not_written, "{e}") }

  Console.print(
    "Wrote {listing.routes.size.with_noun("route", "routes")}, edition {listing.edition}."
  )
  0
}
