// These tests run the real main on a simulated machine.
import server/scenarios { CommandResult, run_command }

// Runs a test's commands on a machine that has this layout in the file "layout".
fn with_layout(source: Str, scene: fn()) {
  scenarios.run(main, autostart: false, files: [("layout", source)], scene)
}

test "check accepts a valid layout" with scenarios {
  with_layout("id: unsigned 8\n", () => {
    expect run_command("check layout") == CommandResult { stdout: "the layout is valid\n" }
  })
}

test "check names the line of a mistake" with scenarios {
  with_layout("id: unsigned 8\nsea signed 8\n", () => {
    expect run_command("check layout")
      == CommandResult { exit_code: 3, stderr: "layout:2: expected ':', but found 'signed'\n" }
  })
}

test "an empty layout is rejected" with scenarios {
  with_layout("# nothing yet\n", () => {
    expect run_command("check layout")
      == CommandResult { exit_code: 3, stderr: "layout:1: the layout is empty\n" }
  })
}

test "a missing file or a wrong command exits with 2" with scenarios {
  with_layout("id: unsigned 8\n", () => {
    expect run_command("check x")
      == CommandResult { exit_code: 2, stderr: "buoy: \"x\": no such file or folder\n" }
    expect run_command("").exit_code == 2
    expect run_command("--help").stdout.contains("usage")
  })
}
