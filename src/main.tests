// Runs the real main on a simulated machine. results.tests, refusals.tests and saving.tests use
// these helpers too.
import json
import server/scenarios { CommandResult, read_file, run_command, write_file }
import ./layouts { exhibition, rebuilt }

// Starts a simulated machine that has the files plan, which is the example, and rebuilt.
pub fn with_tool(scene: fn()) {
  scenarios.run(
    main,
    autostart: false,
    files: [("plan", exhibition), ("rebuilt", rebuilt())],
    scene,
  )
}

pub fn written(name: Str) -> Text {
  read_file("out/{name}") else panic("the file wasn't written")
}

pub fn results_in(folder: Str) -> List<Text?> {
  ["cards.html", "conflicts.csv", "control.json"].map(name => read_file("{folder}/{name}"))
}

pub fn control_file() -> Listing { json.decode<Listing>(written("control.json")) }

test "a plan that can't be read, and a folder that can't be written" with scenarios {
  with_tool(() => {
    expect run_command("missing --out out")
      == CommandResult { exit_code: 2, stderr: "signalbox: \"missing\": no such file or folder\n" }

    write_file("latin1", [0x53, 0xfc, 0x64])
    expect run_command("latin1 --out out").exit_code == 2
    expect run_command("plan").exit_code == 2
    expect run_command("plan --out latin1").exit_code == 3
  })
}
