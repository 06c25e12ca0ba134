// The `buoy` command. This is the only module that reads files or prints.
import cli
import io
import system
import ./layout { Layout }
import ./report { Reporter }

// Checks the layout of a buoy's messages, and decodes them into named readings.
type Command =
  | check(layout: cli.File)                             // check a layout
  | decode(layout: cli.File, messages: cli.FileOrDash)  // decode hex messages, one on each line

Command is cli.Cli

table Outcome | exit_code: u8 {
  success     | 0
  damaged     | 1
  io_failed   | 2
  rejected    | 3
}

// Reports each problem in the form that editors can jump to, and returns none if there are any.
fn load_layout(file: cli.File) -> Layout? {
  source = io.read(file.path())
  layout.load(source) catch rejected {
    for problem in rejected.problems {
      Log.line(system.unquoted_line("{file.text()}:{problem.line}: {problem.message}"))
    }

    return none
  }
}

fn decode_file(checked: Layout, file: cli.FileOrDash) -> Outcome {
  var reporter = Reporter.new()
  io.with_stdout(print => {
    input = io.reader_or_stdin(file.path())
    input.each_line(line => print(reporter.report_line(checked, line)))
  })

  if reporter.damaged == 0 { return :success }

  Log.line("buoy: damaged messages: {reporter.damaged} of {reporter.messages}")
  :damaged
}

fn run(command: Command) -> Outcome {
  match command {
    :check(layout_file) => {
      if load_layout(layout_file) is none { return :rejected }
      Console.print("the layout is valid")
      :success
    }
    :decode(layout_file, messages_file) => {
      checked = load_layout(layout_file) else return :rejected
      decode_file(checked, messages_file)
    }
  }
}

fn main() -> u8 {
  command = cli.read<Command>("buoy") catch e { return cli.report(e) }
  outcome = run(command) catch e { return io.report(Outcome.io_failed.exit_code, "buoy: {e}") }
  outcome.exit_code
}
