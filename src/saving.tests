// How the results replace the old ones. These tests run the real main on a simulated machine.
import file_details
import server/scenarios {
  CommandResult, check_concurrent, main_host, read_file, remove_file, run_command, write_file,
}
import ./layouts { exhibition, figure_of_eight }
import ./main { results_in, with_tool }

// Returns every file on the machine, with its contents.
fn all_files() -> Map<Text, List<u8>> { main_host().edit_disk(disk => copy disk.files) }

fn is_plain_file(path: Path) -> Bool {
  main_host().run_function(() => io.stat_no_follow(path)?.kind == :file)
}

// Saves the example's results in out, and returns all files as they are then, and as they should be
// once the rebuilt plan's have replaced those.
fn files_before_and_after() -> (Map<Text, List<u8>>, Map<Text, List<u8>>) {
  expect run_command("rebuilt --out out").exit_code == 0
  after = all_files()
  expect run_command("plan --out out").exit_code == 0
  (all_files(), after)
}

// Failures, and runs at the same time

test "whatever fails, a control file is never left beside other cards" with scenarios {
  with_tool(() => {
    expect run_command("plan --out out").exit_code == 0
    expect run_command("rebuilt --out new").exit_code == 0
    before = results_in("out")

    result = simulate(() => run_command("rebuilt --out out"))

    after = results_in("out")
    if result.exit_code == 0 { expect after == results_in("new") }
    if after[2] is not none { expect after == before or after == results_in("new") }

    expect run_command("rebuilt --out out").exit_code == 0
    expect results_in("out") == results_in("new")
    expect all_files().count((path, _) => path.starts_with("out/")) == 3
  })
}

test "with no room for the cards, the old results stay and no file is added" with scenarios {
  with_tool(() => {
    expect run_command("plan --out out").exit_code == 0
    before = all_files()

    main_host().edit_disk(disk => { disk.max_file_size = 1000 })
    result = run_command("rebuilt --out out")
    expect result.exit_code == 3 and result.stderr.contains("cards.html")
    expect all_files() == before
  })
}

test "however little room there is, a run replaces all of the results or changes no file"
    with scenarios {
  room = each(0..16) * 2048
  is_for_each_file = each(true, false)
  with_tool(() => {
    (before, after) = files_before_and_after()
    main_host().edit_disk(disk => {
      if is_for_each_file { disk.max_file_size = room } else { disk.free_bytes = room }
    })

    exit_code = run_command("rebuilt --out out").exit_code
    expect (exit_code, all_files()) == (0, after) or (exit_code, all_files()) == (3, before)
    if room == 15 * 2048 { expect exit_code == 0 }
  })
}

const most_changes = 40

test "whichever write fails, the old results stay unless all three new ones were finished"
    with scenarios {
  good_changes = each(0..=most_changes)
  with_tool(() => {
    (before, after) = files_before_and_after()
    main_host().edit_disk(disk => {
      disk.failing_changes = [good_changes]
      disk.snapshot_at = good_changes
    })

    exit_code = run_command("rebuilt --out out").exit_code
    at_failure = main_host().edit_disk(disk => disk.at_snapshot().files.values())
    if good_changes == most_changes { expect exit_code == 0 }
    if exit_code == 0 {
      expect all_files() == after
    } else {
      expect exit_code == 3 and all_files().keys().all(path => before.has(path))
      expect all_files() == before or after.values().all(contents => at_failure.has(contents))
    }
  })
}

test "two runs at once don't mix their files" with scenarios {
  with_tool(() => check_concurrent("plan --out out", "rebuilt --out out"))
}

// What's in a result's place

test "with a folder in a result's place, the old results stay and no file is added" with scenarios {
  name = each("conflicts.csv", "cards.html", "control.json")
  with_tool(() => {
    expect run_command("plan --out out").exit_code == 0
    remove_file("out/{name}")
    write_file("out/{name}/keep", "")
    before = all_files()

    expect run_command("rebuilt --out out")
      == CommandResult { exit_code: 3, stderr: "signalbox: \"out/{name}\": it's a folder\n" }
    expect all_files() == before
  })
}

test "write-protected cards or a write-protected table stop the run, and no file changes"
    with scenarios {
  name = each("cards.html", "conflicts.csv")
  with_tool(() => {
    expect run_command("plan --out out").exit_code == 0
    main_host().run_function(() => file_details.chmod("out/{name}", 0o444))
    before = all_files()

    expect run_command("rebuilt --out out")
      == CommandResult { exit_code: 3, stderr: "signalbox: \"out/{name}\": access is denied\n" }
    expect all_files() == before
  })
}

test "a write-protected control file is made anew" with scenarios {
  with_tool(() => {
    (_, after) = files_before_and_after()
    main_host().run_function(() => file_details.chmod("out/control.json", 0o444))

    expect run_command("rebuilt --out out").exit_code == 0
    expect all_files() == after
  })
}

test "a result that's a link to a file outside the folder is replaced" with scenarios {
  name = each("control.json", "cards.html", "conflicts.csv")
  with_tool(() => {
    expect run_command("plan --out out").exit_code == 0
    expected = results_in("out")
    write_file("elsewhere", "kept")
    remove_file("out/{name}")
    main_host().run_function(() => file_details.make_symlink("../elsewhere", "out/{name}"))

    expect run_command("plan --out out")
      == CommandResult { stdout: "Wrote 14 routes, edition 8293abc7.\n" }
    expect results_in("out") == expected and is_plain_file("out/{name}")
    expect read_file("elsewhere") == "kept"
  })
}

// The targets are inside and outside the folder: files, folders, nothing, the plan and the results.
test "wherever a linked result leads, just the link is replaced" with scenarios {
  name = each("control.json", "cards.html", "conflicts.csv")
  targets: List<Path> = [
    "inside", "../outside", "sub", "../other", "missing", "../missing", "plan", "../plan",
    "control.json", "cards.html",
  ]
  target = targets[each(0..10)]
  with_tool(() => {
    for path in ["out/inside", "outside", "out/sub/file", "other/file"] { write_file(path, "kept") }
    write_file("out/plan", exhibition)
    expect run_command("plan --out out").exit_code == 0
    expected = all_files()
    remove_file("out/{name}")
    main_host().run_function(() => file_details.make_symlink(target, "out/{name}"))

    expect run_command("{each("plan", "out/plan")} --out out").exit_code == 0
    expect all_files() == expected and is_plain_file("out/{name}")
  })
}

test "a plan isn't overwritten by its own results" with scenarios {
  with_tool(() => {
    name = each("cards.html", "conflicts.csv", "control.json", ".cards.html.signalbox-draft")
    write_file(name, exhibition)
    result = run_command("{name} --out .")
    expect result.exit_code == 2 and result.stderr.contains("would overwrite the plan")
    expect read_file(name) == exhibition
  })
}

test "a plan in the output folder isn't overwritten by the control file" with scenarios {
  with_tool(() => {
    write_file("tables/control.json", figure_of_eight)
    before = all_files()

    expect run_command("tables/control.json --out tables") == CommandResult {
      exit_code: 2,
      stderr: "signalbox: the results would overwrite the plan (see --help)\n",
    }

    expect all_files() == before
  })
}

test "a plan that's named through a link isn't overwritten either" with scenarios {
  (link, file): (Path, Path) = each(("control.json", "drawn"), ("drawn", "control.json"))
  with_tool(() => {
    write_file(file.display(), exhibition)
    main_host().run_function(() => file_details.make_symlink(file, link))
    before = all_files()

    result = run_command("{link.display()} --out .")
    expect result.exit_code == 2 and result.stderr.contains("would overwrite the plan")
    expect all_files() == before and not is_plain_file(link)
  })
}
