// The `buoy` command. This is the only module that reads files or prints.
import cli
import csv
import io
import system
import ./columns { Columns, NoSuchGroup }
import ./layout { Layout }
import ./output
import ./report { Reporter }
import ./sheet { Sheet }

// All output goes through the one function that fails if any is lost, so that has one exit code.
claim never uses Console except [io.with_stdout, cli.read]
claim before cli.read(prints_help: prints) { not prints }

// Checks the layout of a buoy's messages, and decodes them into named readings.
type Command =
  | check(layout: cli.File)  // check a layout
  | decode(layout: cli.File, messages: cli.FileOrDash)  // decode hex messages, one on each line
  | table(layout: cli.File, messages: cli.FileOrDash, TableOptions)  // decode them into CSV

data TableOptions {
  group: Text?,  // give each round of this group a row, as in cast.level
}

Command is cli.Cli
TableOptions is cli.Cli { group as "--group GROUP" }

table Outcome | exit_code: u8 {
  success     | 0
  damaged     | 1
  misused     | 2
  io_failed   | 2
  rejected    | 3
}

// Reports each problem in the form that editors can jump to, and returns none if there are any.
fn load_layout(file: cli.File) -> Layout? {
  // The layout is all that the named file holds.
  claim before io.read(path, _) { identical(path, file.path()) }
  claim before layout.load(loaded) { last io.read returned contents and loaded == contents }

  source = io.read(file.path())
  layout.load(source) catch rejected {
    for problem in rejected.problems {
      Log.line(system.unquoted_line("{file.text()}:{problem.line}: {problem.message}"))
    }

    return none
  }
}

// How messages are printed: as text by `decode`, or in these columns by `table`.
type Format = text | csv(Columns)

spec fn has_met_damage(checked: Layout) -> Bool {
  any Reporter.read_line(_, _, line) returned _ { output.is_damaged(checked.items, line) }
}

// Whether there's been one write for a table's headings, and one for each report or row so far.
spec fn is_all_printed(format: Format) -> Bool {
  Stdout.write.calls.size
    == Int(format is :csv(_)) + Reporter.report_line.calls.size + Sheet.cells.calls.size
}

// No damage is among this function's failures, so none can stop it.
fn decode_file(checked: Layout, format: Format, file: cli.FileOrDash) -> Outcome fails io.Error {
  // It reads all of the named file, by the given layout and into any given columns.
  claim before io.reader_or_stdin(path) { identical(path, file.path()) }
  claim before io.Reader.each_line(reader, _, _) {
    any io.reader_or_stdin returned opened { identical(reader, opened) }
  }

  claim if succeeds { io.Reader.each_line returned _ }
  claim before Reporter.report_line(_, used, _) { used.items == checked.items }
  claim before Reporter.read_line(_, used, _) { used.items == checked.items }
  claim before Columns.headings(used) { format is :csv(shown) and identical(used, shown) }
  claim before Sheet.of(used, _) { format is :csv(shown) and identical(used, shown) }

  // A table's first line has the headings, and each later one has the row that was just made.
  claim before csv_line(cells) {
    if Stdout.write.calls.size == 0 {
      last Columns.headings returned headings and cells == headings
    } else {
      last Sheet.cells returned row and cells == row
    }
  }

  // It prints each report or row before it makes the next, and nothing else on standard output.
  claim before Stdout.write(data) {
    match format {
      :text => last Reporter.report_line returned text and data == text.bytes
      :csv(_) => last csv_line returned text and data == text.bytes
    }
  }

  claim before Reporter.report_line(_, _, _) { format is :text and is_all_printed(format) }
  claim before Sheet.cells(_, _) { format is :csv(_) and is_all_printed(format) }
  claim if succeeds { is_all_printed(format) }
  claim never uses Console except [io.with_stdout]

  // The outcome says whether any line was damaged.
  claim if succeeds {
    result == if has_met_damage(checked) { :damaged } else { :success }
  }

  var reporter = Reporter.new()
  io.with_stdout(print => {
    input = io.reader_or_stdin(file.path())
    if format is :csv(shown) { print(csv_line(shown.headings())) }
    input.each_line(line => {
      // No line is skipped, changed or read twice.
      claim Reporter.read_line.calls.size == 1
      claim before Reporter.read_line(_, _, given) { given == line }

      // As text, it's reported once.
      claim if format is :text { Reporter.report_line.calls.size == 1 }
      claim before Reporter.report_line(_, _, reported) { reported == line }

      // In a table, each of its message's rows is made once, in order.
      claim before Sheet.of(_, used) {
        last Reporter.read_line returned some(decoded) and identical(used, decoded)
      }

      claim before Sheet.cells(used, row) {
        last Sheet.of returned made
          and identical(used, made)
          and made.rows.get(Sheet.cells.calls.size) == row
      }

      claim if succeeds and format is :csv(_) and output.is_message(line) {
        last Sheet.of returned made and Sheet.cells.calls.size == made.rows.size
      }

      match format {
        :text => print(reporter.report_line(checked, line))
        :csv(shown) => {
          message = reporter.read_line(checked, line) else return
          laid_out = Sheet.of(shown, message)
          for row in laid_out.rows { print(csv_line(laid_out.cells(row))) }
        }
      }
    })
  })

  // These hold after each line too, but a closure with claims can't state an invariant.
  prove is_all_printed(format)
  prove (reporter.damaged > 0) == has_met_damage(checked)
  if reporter.damaged == 0 { return :success }

  Log.line("buoy: damaged messages: {reporter.damaged} of {reporter.messages}")
  :damaged
}

fn csv_line(cells: [Text]) -> Text {
  claim result == csv.format_row(cells, cells.size, ',') + "\n"

  var line = ""
  csv.add_exact_row(edit line, cells, ',', line_ending: :lf)
  line
}

fn report_no_such_group(unknown: NoSuchGroup) {
  known = if unknown.known.is_empty() { "no groups" } else { unknown.known.join(", ") }
  Log.line(
    system.unquoted_line("buoy: no group is named '{unknown.group}' (the layout has {known})")
  )
}

fn run(command: Command) -> Outcome {
  claim before decode_file(_, _, _) { layout.load returned _ and layout.load never failed }
  claim if succeeds { (result is :rejected) == (layout.load failed _) }

  // Every command checks its layout.
  claim if succeeds { layout.load called }
  claim before load_layout(file) {
    command is :check(named) | :decode(named, _) | :table(named, _, _) and identical(file, named)
  }

  // If that passes, `decode` and `table` decode their file by it, each in its own format.
  claim before decode_file(used, _, file) {
    last layout.load returned loaded
      and used.items == loaded.items
      and command is :decode(_, named) | :table(_, named, _)
      and identical(file, named)
  }

  claim before decode_file(_, format, _) {
    match format {
      :text => command is :decode(_, _)
      :csv(shown) =>
        command is :table(_, _, _) and last Columns.of returned found and identical(shown, found)
    }
  }

  claim if succeeds and command is :decode(_, _) and result is not :rejected {
    last decode_file returned outcome and result == outcome
  }

  // `table` first finds its group's columns, and prints nothing if there's no such group.
  claim before Columns.of(items, group) {
    last layout.load returned loaded
      and items == loaded.items
      and command is :table(_, _, options)
      and group == options.group
  }

  claim if succeeds and command is :table(_, _, _) and result is not :rejected {
    if Columns.of failed _ {
      result is :misused and Stdout.write never called
    } else {
      last decode_file returned outcome and result == outcome
    }
  }

  match command {
    :check(layout_file) => {
      if load_layout(layout_file) is none { return :rejected }
      print_line("the layout is valid")
      :success
    }
    :decode(layout_file, messages_file) => {
      checked = load_layout(layout_file) else return :rejected
      decode_file(checked, :text, messages_file)
    }
    :table(layout_file, messages_file, options) => {
      checked = load_layout(layout_file) else return :rejected
      shown = Columns.of(checked.items, options.group) catch unknown {
        report_no_such_group(unknown)
        return :misused
      }

      decode_file(checked, :csv(shown), messages_file)
    }
  }
}

fn print_line(text: Str) { io.with_stdout(print => print("{text}\n")) }

fn run_command_line() -> Outcome {
  command = cli.read<Command>("buoy", prints_help: false) catch stop {
    if stop.reason is not :help {
      Log.line("buoy: {stop} (see --help)")
      return :misused
    }

    for line in stop.help { print_line(line) }
    return :success
  }

  run(command)
}

pub fn main() -> u8 {
  outcome = run_command_line() catch e {
    return io.report(Outcome.io_failed.exit_code, "buoy: {e}")
  }

  outcome.exit_code
}
