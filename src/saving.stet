// Writes the three results to their folder. No other module may change a file.
import io
import json
import ./cards { page_text }
import ./conflict_sheet
import ./conflicts { RouteTable }
import ./listing { Listing }

const cards_name = "cards.html"
const sheet_name = "conflicts.csv"
const control_name = "control.json"
const result_names: List<Text> = [cards_name, sheet_name, control_name]

// Where a result is written before it takes the old one's place.
fn draft_of(name: Str) -> Text {
  claim every each in result_names { result != each }

  ".{name}.signalbox-draft"
}

// No old result is touched until all three new ones are written in full. Then the old control file
// is removed first, and the new one comes last. So however a run ends, a folder that has a control
// file also has the cards and the table that belong with it.
pub fn save(out: Path, table: RouteTable, listing: Listing) {
  claim before io.Folder.open_or_create(path) { path == out }

  // The cards and the control file are written from the same listing, and only as drafts.
  claim before io.Folder.stage(_, _, contents, draft, _, _, _) {
    match io.Folder.stage.calls.size {
      0 => draft == draft_of(cards_name) and contents == page_text(listing)
      1 => draft == draft_of(sheet_name)
        and last conflict_sheet.render returned text
        and contents == text
      2 => draft == draft_of(control_name) and json.try_decode<Listing>(contents) == listing
      else => false
    }
  }

  // Only drafts are removed, until all three have been written.
  claim before io.Folder.remove(_, removed, _) {
    (any name in result_names { removed == draft_of(name) })
      or (removed == control_name
        and io.Folder.stage.calls.size == 3
        and io.Folder.stage never failed)
  }

  claim before io.Folder.rename(_, draft, name, _, _) {
    io.Folder.stage.calls.size == 3
      and io.Folder.stage never failed
      and (any io.Folder.remove(_, removed, _) returned _ { removed == control_name })
      and io.Folder.rename never failed
      and draft == draft_of(name)
      and match io.Folder.rename.calls.size {
        0 => name == cards_name
        1 => name == sheet_name
        2 => name == control_name
        else => false
      }
  }

  claim if succeeds {
    io.Folder.rename.calls.size == 3 and io.Folder.rename never failed
  }

  claim never uses files except [
    files.read,
    io.Folder.open_or_create,
    io.Folder.lock,
    io.Folder.open_to_write,
    io.Folder.stage,
    io.Folder.remove,
    io.Folder.rename,
  ]

  cards_page = cards.render(listing).text()
  sheet = conflict_sheet.render(table, listing)
  control = listing.control_file()

  folder = io.Folder.open_or_create(out)
  _lock = folder.lock()
  remove_drafts(folder)  // A run that was killed may have left some.
  {
    draft_to_overwrite(folder, cards_name, cards_page)
    draft_to_overwrite(folder, sheet_name, sheet)

    // The control file isn't overwritten. It has to be gone while the other two are replaced, so
    // each run makes it anew, and the old one's permissions neither carry over nor stop the run.
    draft_as_new(folder, control_name, control)

    folder.remove(control_name)
    for name in result_names { folder.rename(draft_of(name), name) }
  } catch e {
    remove_drafts(folder) catch _ {}  // The first failure is the one to report.
    fail e
  }
}

// Drafts a result that's saved over the old file, as an editor would save it. A write-protected
// file stops the run, and any other passes on its permissions.
fn draft_to_overwrite(folder: io.Folder, name: Str, contents: Str) {
  if folder.stat(name)?.kind is none | some(:link | :folder) {
    draft_as_new(folder, name, contents)
  } else {
    check_writable(folder, name)
    write_draft(folder, name, contents, permissions_of: name)
  }
}

// Drafts a result with the permissions of any new file. A folder in the result's place couldn't be
// replaced later, so it stops the run now, before anything changes.
fn draft_as_new(folder: io.Folder, name: Str, contents: Str) {
  if folder.stat(name)?.kind == :folder { fail folder.error(name, :is_folder) }

  // Nothing has the draft's name yet, so there are no permissions to take over.
  write_draft(folder, name, contents, permissions_of: draft_of(name))
}

// This has to be asked, since a rename would replace even a file that's write-protected.
fn check_writable(folder: io.Folder, name: Str) { _ = folder.open_to_write(name, create: false) }

// A failure names the result, and not its hidden draft.
fn write_draft(folder: io.Folder, name: Str, contents: Str, permissions_of: Str) {
  folder.stage(permissions_of, contents, at: draft_of(name)) catch e {
    fail folder.error(name, e.reason)
  }
}

fn remove_drafts(folder: io.Folder) {
  for name in result_names { folder.remove(draft_of(name), durable: false) }
}

// A link in the folder is replaced and not followed, so it only counts if `plan` names that link.
pub fn would_overwrite(plan: Path, folder: Path) -> Bool {
  if io.stat(folder)?.kind != :folder { return false }

  plan_files = [io.stat(plan), io.stat_no_follow(plan)].filter_map(found => found)
  for name in result_names + result_names.map(each => draft_of(each)) {
    replaced = io.stat_no_follow("{folder}/{name}") else continue
    if plan_files.any(file => file.is_same_file(replaced)) { return true }
  }

  false
}
