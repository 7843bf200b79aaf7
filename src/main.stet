// signalbox PLAN --out FOLDER
import cli
import io
import system
import ./cards
import ./conflict_sheet
import ./conflicts { RouteTable }
import ./listing { Listing }
import ./plan_file { InvalidPlan }
import ./routes

// Reads a model railway's track plan, and writes its routes.
data Options {
  plan: cli.File,  // the track plan
  out: cli.File,   // the folder for the results, which is made if it's missing
}

Options is cli.Cli { plan as "PLAN", out as "-o --out FOLDER" }

const exit_invalid_plan: u8 = 1
const exit_unreadable: u8 = 2
const exit_not_written: u8 = 3

const cards_name = "cards.html"
const sheet_name = "conflicts.csv"
const control_name = "control.json"

// The old control file is removed first, and the new one is written last. So however a run ends, a
// folder that has a control file also has the cards and the table that belong with it.
fn save(folder: Path, table: RouteTable, listing: Listing) {
  cards_page = cards.render(listing).text()
  sheet = conflict_sheet.render(table, listing)
  control = listing.control_file()

  io.make_folders(folder)
  _lock = io.lock("{folder}/")
  io.remove("{folder}/{control_name}")
  io.save("{folder}/{cards_name}", cards_page)
  io.save("{folder}/{sheet_name}", sheet)
  io.save("{folder}/{control_name}", control)
}

fn would_overwrite(plan: Path, folder: Path) -> Bool {
  for name in [cards_name, sheet_name, control_name] {
    if io.is_same_file(plan, "{folder}/{name}") { return true }
  }

  false
}

fn report(exit_code: u8, message: Str) -> u8 {
  io.report(exit_code, "signalbox: {system.unquoted_line(message)}")
}

fn main() -> u8 {
  options = cli.read<Options>("signalbox") catch e { return cli.report(e) }
  text = io.read_text(options.plan.path()) catch e { return report(exit_unreadable, "{e}") }
  plan = plan_file.parse(text) catch InvalidPlan { mistakes } {
    for mistake in mistakes {
      Log.line("line {mistake.line}: {system.unquoted_line(mistake.message)}")
    }

    count = mistakes.size.with_noun("mistake", "mistakes")
    return report(exit_invalid_plan, "the plan has {count}, so nothing was written")
  }

  folder = options.out.path()
  is_at_risk = would_overwrite(options.plan.path(), folder) catch e {
    return report(exit_not_written, "{e}")
  }

  if is_at_risk {
    return cli.report(cli.invalid("signalbox", "the results would overwrite the plan"))
  }

  table = RouteTable(routes.all_routes(plan))
  listing = Listing(plan, table)
  save(folder, table, listing) catch e { return report(exit_not_written, "{e}") }

  Console.print(
    "Wrote {listing.routes.size.with_noun("route", "routes")}, edition {listing.edition}."
  )
  0
}
