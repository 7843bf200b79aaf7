// signalbox PLAN --out FOLDER
import cli
import io
import system
import ./cards
import ./conflict_sheet
import ./conflicts { RouteTable }
import ./listing { Listing }
import ./plan_file { InvalidPlan }
import ./routes

// Reads a model railway's track plan, and writes its routes.
data Options {
  plan: cli.File,  // the track plan
  out: cli.File,   // the folder for the results, which is made if it's missing
}

Options is cli.Cli { plan as "PLAN", out as "-o --out FOLDER" }

const exit_invalid_plan: u8 = 1
const exit_unreadable: u8 = 2
const exit_not_written: u8 = 3

fn save(folder: Path, table: RouteTable, listing: Listing) {
  io.make_folders(folder)
  io.save("{folder}/cards.html", cards.render(listing).text())
  io.save("{folder}/conflicts.csv", conflict_sheet.render(table, listing))
  io.save("{folder}/control.json", listing.control_file())
}

fn report(exit_code: u8, message: Str) -> u8 {
  io.report(exit_code, "signalbox: {system.unquoted_line(message)}")
}

fn main() -> u8 {
  options = cli.read<Options>("signalbox") catch e { return cli.report(e) }
  text = io.read_text(options.plan.path()) catch e { return report(exit_unreadable, "{e}") }
  plan = plan_file.parse(text) catch InvalidPlan { mistakes } {
    for mistake in mistakes { io.print_error("line {mistake.line}: {mistake.message}") }
    count = mistakes.size.with_noun("mistake", "mistakes")
    return report(exit_invalid_plan, "the plan has {count}, so nothing was written")
  }

  table = RouteTable(routes.all_routes(plan))
  listing = Listing(plan, table)
  save(options.out.path(), table, listing) catch e { return report(exit_not_written, "{e}") }

  Console.print(
    "Wrote {listing.routes.size.with_noun("route", "routes")}, edition {listing.edition}."
  )
  0
}
