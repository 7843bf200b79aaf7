// signalbox PLAN --out FOLDER
import cli
import io
import json
import system
import ./acceptance
import ./address_clashes { has_an_address_clash, undoes_itself }
import ./cards { page_text }
import ./conflict_sheet
import ./conflicts { RouteTable }
import ./listing { Listing, lists_table }
import ./overlap_clashes { has_an_overlap_clash }
import ./plan { PieceId }
import ./plan_file { InvalidPlan, Mistake }
import ./refusals
import ./routes { are_all_routes }
import ./tracing { has_sound_overlaps, has_too_many_routes, is_path, is_signal }

// Reads a model railway's track plan, and writes its routes.
data Options {
  plan: cli.File,  // the track plan
  out: cli.File,   // the folder for the results, which is made if it's missing
}

Options is cli.Cli { plan as "PLAN", out as "-o --out FOLDER" }

const exit_invalid_plan: u8 = 1
const exit_unreadable: u8 = 2
const exit_not_written: u8 = 3

const cards_name = "cards.html"
const sheet_name = "conflicts.csv"
const control_name = "control.json"
const result_names: List<Text> = [cards_name, sheet_name, control_name]

// Where a result is written before it takes the old one's place.
fn draft_of(name: Str) -> Text {
  claim every each in result_names { result != each }

  ".{name}.signalbox-draft"
}

// Nothing is written unless the plan was read without mistakes, and then it's that plan's routes.
claim before save(_, table, listing) {
  any plan_file.parse(text) returned plan {
    (any io.read_text(_, _) returned contents { contents == text })
      and has_sound_overlaps(plan)
      and are_all_routes(plan, table.routes)
      and lists_table(plan, table, listing)
  }
}

// Earlier results are never replaced by empty ones, or by more routes than an operator could use.
claim before save(_, table, listing) {
  listing.routes.size > 0 and every signal: PieceId {
    table.routes.count(route => route.path.start == signal) <= 256
  }
}

// No route's command for one switch throws another of its switches the wrong way.
claim before save(_, table, _) {
  any plan_file.parse(_) returned plan {
    are_all_routes(plan, table.routes)
      and every route in table.routes { not undoes_itself(plan, route) }
  }
}

claim never uses files except [files.read, save]

// No old result is touched until all three new ones are written in full. Then the old control file
// is removed first, and the new one comes last. So however a run ends, a folder that has a control
// file also has the cards and the table that belong with it.
fn save(out: Path, table: RouteTable, listing: Listing) {
  claim before io.Folder.open_or_create(path) { path == out }

  // The cards and the control file are written from the same listing, and only as drafts.
  claim before io.Folder.stage(_, _, contents, draft, _, _, _) {
    match io.Folder.stage.calls.size {
      0 => draft == draft_of(cards_name) and contents == page_text(listing)
      1 => draft == draft_of(sheet_name)
        and last conflict_sheet.render returned text
        and contents == text
      2 => draft == draft_of(control_name) and json.try_decode<Listing>(contents) == listing
      else => false
    }
  }

  // Only drafts are removed, until all three have been written.
  claim before io.Folder.remove(_, removed, _) {
    (any name in result_names { removed == draft_of(name) })
      or (removed == control_name
        and io.Folder.stage.calls.size == 3
        and io.Folder.stage never failed)
  }

  claim before io.Folder.rename(_, draft, name, _, _) {
    io.Folder.stage.calls.size == 3
      and io.Folder.stage never failed
      and (any io.Folder.remove(_, removed, _) returned _ { removed == control_name })
      and io.Folder.rename never failed
      and draft == draft_of(name)
      and match io.Folder.rename.calls.size {
        0 => name == cards_name
        1 => name == sheet_name
        2 => name == control_name
        else => false
      }
  }

  claim if succeeds {
    io.Folder.rename.calls.size == 3 and io.Folder.rename never failed
  }

  claim never uses files except [
    files.read,
    io.Folder.open_or_create,
    io.Folder.lock,
    io.Folder.open_to_write,
    io.Folder.stage,
    io.Folder.remove,
    io.Folder.rename,
  ]

  cards_page = cards.render(listing).text()
  sheet = conflict_sheet.render(table, listing)
  control = listing.control_file()

  folder = io.Folder.open_or_create(out)
  _lock = folder.lock()
  remove_drafts(folder)  // A run that was killed may have left some.
  {
    write_draft(folder, cards_name, cards_page, keeps_permissions: true)
    write_draft(folder, sheet_name, sheet, keeps_permissions: true)
    write_draft(folder, control_name, control, keeps_permissions: false)

    folder.remove(control_name)
    for name in result_names { folder.rename(draft_of(name), name) }
  } catch e {
    remove_drafts(folder) catch _ {}  // The first failure is the one to report.
    fail e
  }
}

// Also fails if the old result can't be replaced, so that this is known before anything changes.
fn write_draft(folder: io.Folder, name: Str, contents: Str, keeps_permissions: Bool) {
  kind = folder.stat(name)?.kind
  if kind == :folder { fail folder.error(name, :is_folder) }

  // A rename would replace even a file that's write-protected.
  inherits = keeps_permissions and kind is not none and kind != :link
  if inherits { _ = folder.open_to_write(name, create: false) }

  // With nothing to replace at its own name, the draft gets the permissions of any new file.
  draft = draft_of(name)
  folder.stage(if inherits { name } else { draft }, contents, at: draft) catch e {
    fail folder.error(name, e.reason)
  }
}

fn remove_drafts(folder: io.Folder) {
  for name in result_names { folder.remove(draft_of(name), durable: false) }
}

// A link in the folder is replaced and not followed, so it only counts if `plan` names that link.
fn would_overwrite(plan: Path, folder: Path) -> Bool {
  if io.stat(folder)?.kind != :folder { return false }

  plan_files = [io.stat(plan), io.stat_no_follow(plan)].filter_map(found => found)
  for name in result_names + result_names.map(each => draft_of(each)) {
    replaced = io.stat_no_follow("{folder}/{name}") else continue
    if plan_files.any(file => file.is_same_file(replaced)) { return true }
  }

  false
}

fn report(exit_code: u8, message: Str) -> u8 {
  io.report(exit_code, "signalbox: {system.unquoted_line(message)}")
}

fn report_mistakes(mistakes: [Mistake]) -> u8 {
  for mistake in mistakes {
    Log.line("line {mistake.line}: {system.unquoted_line(mistake.message)}")
  }

  report(exit_invalid_plan, refusals.summary(mistakes))
}

fn main() -> u8 {
  // A plan that was read without mistakes is refused if it has no route, far too many, or one that
  // would need a switch or an address both ways. Any other goes on to be saved, unless that might
  // overwrite it.
  claim after plan_file.parse(_) returned plan {
    has_a_route = any path: tracing.Path { is_signal(plan, path.start) and is_path(plan, path) }
    if not has_a_route
        or has_an_overlap_clash(plan)
        or has_an_address_clash(plan)
        or any id: PieceId { has_too_many_routes(plan, id) } {
      result == 1
    } else {
      save called or would_overwrite returned true or would_overwrite failed _
    }
  }

  options = cli.read<Options>("signalbox") catch e { return cli.report(e) }
  text = io.read_text(options.plan.path()) catch e { return report(exit_unreadable, "{e}") }
  plan = plan_file.parse(text) catch InvalidPlan { mistakes } { return report_mistakes(mistakes) }
  found = acceptance.all_routes(plan) catch refusal {
    return report_mistakes(refusals.mistakes_for(plan, refusal))
  }

  if found.is_empty() { return report(exit_invalid_plan, refusals.no_routes) }

  folder = options.out.path()
  is_at_risk = would_overwrite(options.plan.path(), folder) catch e {
    return report(exit_not_written, "{e}")
  }

  if is_at_risk {
    return cli.report(cli.invalid("signalbox", "the results would overwrite the plan"))
  }

  table = RouteTable(found)
  listing = Listing(plan, table)
  save(folder, table, listing) catch e { return report(exit_not_written, "{e}") }

  Console.print(
    "Wrote {listing.routes.size.with_noun("route", "routes")}, edition {listing.edition}."
  )
  0
}
