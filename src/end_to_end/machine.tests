// Runs the real main on a simulated machine, for the tests in this folder and in main.tests.
import server/scenarios { CommandResult }
import /src/main

pub const two_fields = "id: unsigned 4\nsea: signed 12 scale 0.01 unit \"°C\"\n"

// Runs a test's commands on a machine that has this layout in the file "layout".
pub fn with_layout(source: Str, scene: fn()) {
  scenarios.run(main.main, autostart: false, files: [("layout", source)], scene)
}

// The result of a run that prints `stdout`, and finds some of its messages damaged.
pub fn damaged_run(stdout: Str, damaged: Int, of: Int) -> CommandResult {
  CommandResult { exit_code: 1, stdout, stderr: "buoy: damaged messages: {damaged} of {of}\n" }
}
