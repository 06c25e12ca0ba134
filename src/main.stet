// The `buoy` command. This is the only module that reads files or prints.
import cli
import io
import system
import ./layout { Layout }

// Checks the layout of a buoy's messages.
type Command =
  | check(layout: cli.File)  // check a layout

Command is cli.Cli

table Outcome | exit_code: u8 {
  success     | 0
  io_failed   | 2
  rejected    | 3
}

// Reports each problem in the form that editors can jump to, and returns none if there are any.
fn load_layout(file: cli.File) -> Layout? {
  source = io.read(file.path())
  layout.load(source) catch rejected {
    for problem in rejected.problems {
      Log.line(system.unquoted_line("{file.text()}:{problem.line}: {problem.message}"))
    }

    return none
  }
}

fn run(command: Command) -> Outcome {
  match command {
    :check(layout_file) => {
      if load_layout(layout_file) is none { return :rejected }
      Console.print("the layout is valid")
      :success
    }
  }
}

fn main() -> u8 {
  command = cli.read<Command>("buoy") catch e { return cli.report(e) }
  outcome = run(command) catch e { return io.report(Outcome.io_failed.exit_code, "buoy: {e}") }
  outcome.exit_code
}
