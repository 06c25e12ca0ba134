// The `buoy` command. This is the only module that reads files or prints.
import cli
import csv
import io
import system
import ./columns { Columns, NoSuchGroup }
import ./layout { Layout }
import ./output
import ./report { Reporter }
import ./sheet { Sheet }

// All output goes through the one function that fails if any is lost, so that has one exit code.
claim never uses Console except [io.with_stdout, cli.read]
claim before cli.read(prints_help: prints) { not prints }

// Checks the layout of a buoy's messages, and decodes them into named readings.
type Command =
  | check(layout: cli.File)  // check a layout
  | decode(layout: cli.File, messages: cli.FileOrDash)  // decode hex messages, one on each line
  | table(layout: cli.File, messages: cli.FileOrDash, TableOptions)  // decode them into CSV

data TableOptions {
  group: Text?,  // give each round of this group a row, as in cast.level
}

Command is cli.Cli
TableOptions is cli.Cli { group as "--group GROUP" }

table Outcome | exit_code: u8 {
  success     | 0
  damaged     | 1
  misused     | 2
  io_failed   | 2
  rejected    | 3
}

// Reports each problem in the form that editors can jump to, and returns none if there are any.
fn load_layout(file: cli.File) -> Layout? {
  // The layout is all that the named file holds.
  claim before io.read(path, _) { identical(path, file.path()) }
  claim before layout.load(loaded) { last io.read returned contents and loaded == contents }

  source = io.read(file.path())
  layout.load(source) catch rejected {
    for problem in rejected.problems {
      Log.line(system.unquoted_line("{file.text()}:{problem.line}: {problem.message}"))
    }

    return none
  }
}

spec fn has_met_damage(checked: Layout) -> Bool {
  any Reporter.read_line(_, _, line) returned _ { output.is_damaged(checked.items, line) }
}

// No damage is among this function's failures, so none can stop it.
fn decode_file(checked: Layout, file: cli.FileOrDash) -> Outcome fails io.Error {
  // It starts at the top of the named file, and decodes by the given layout.
  claim before io.reader_or_stdin(path) { identical(path, file.path()) }
  claim before io.Reader.each_line(reader, _, _) {
    any io.reader_or_stdin returned opened { identical(reader, opened) }
  }

  claim before Reporter.report_line(_, used, _) { used.items == checked.items }

  // It gets to the end of the file, and prints each line's report before it goes on to the next.
  claim if succeeds { io.Reader.each_line returned _ }
  claim before Stdout.write(data) {
    last Reporter.report_line returned text and data == text.bytes
  }

  claim before Reporter.report_line(_, _, _) {
    Stdout.write.calls.size == Reporter.report_line.calls.size
  }

  claim if succeeds { Stdout.write.calls.size == Reporter.report_line.calls.size }

  // It prints nothing else on standard output.
  claim never uses Console except [io.with_stdout]

  // The outcome says whether any line was damaged.
  claim if succeeds {
    result == if has_met_damage(checked) { :damaged } else { :success }
  }

  var reporter = Reporter.new()
  io.with_stdout(print => {
    input = io.reader_or_stdin(file.path())
    input.each_line(line => {
      // No line is skipped, changed or reported twice.
      claim Reporter.report_line.calls.size == 1
      claim before Reporter.report_line(_, _, reported) { reported == line }

      print(reporter.report_line(checked, line))
    })
  })

  // This holds after each line too, but a closure with claims can't state an invariant.
  prove (reporter.damaged > 0) == has_met_damage(checked)
  report_damage(reporter)
}

fn tabulate_file(checked: Layout, shown: Columns, file: cli.FileOrDash) -> Outcome fails io.Error {
  // It reads all of the named file, by the given layout and into the given columns.
  claim before io.reader_or_stdin(path) { identical(path, file.path()) }
  claim before io.Reader.each_line(reader, _, _) {
    any io.reader_or_stdin returned opened { identical(reader, opened) }
  }

  claim if succeeds { io.Reader.each_line returned _ }
  claim before Reporter.read_line(_, used, _) { used.items == checked.items }
  claim before Columns.headings(used) { identical(used, shown) }
  claim before Sheet.of(used, _) { identical(used, shown) }

  // It prints the headings, then each row as it's made, and nothing else.
  claim before csv_line(cells) {
    if Stdout.write.calls.size == 0 {
      last Columns.headings returned headings and cells == headings
    } else {
      last Sheet.cells returned row and cells == row
    }
  }

  claim before Stdout.write(data) { last csv_line returned text and data == text.bytes }
  claim before Sheet.cells(_, _) { Stdout.write.calls.size == 1 + Sheet.cells.calls.size }
  claim if succeeds { Stdout.write.calls.size == 1 + Sheet.cells.calls.size }
  claim never uses Console except [io.with_stdout]

  // The outcome says whether any line was damaged.
  claim if succeeds {
    result == if has_met_damage(checked) { :damaged } else { :success }
  }

  var reporter = Reporter.new()
  io.with_stdout(print => {
    input = io.reader_or_stdin(file.path())
    print(csv_line(shown.headings()))
    input.each_line(line => {
      // Each line is read once, and each of its message's rows is made once, in order.
      claim Reporter.read_line.calls.size == 1
      claim before Reporter.read_line(_, _, given) { given == line }
      claim before Sheet.of(_, used) {
        last Reporter.read_line returned some(decoded) and identical(used, decoded)
      }

      claim before Sheet.cells(used, row) {
        last Sheet.of returned made
          and identical(used, made)
          and made.rows.get(Sheet.cells.calls.size) == row
      }

      claim if succeeds and output.is_message(line) {
        last Sheet.of returned made and Sheet.cells.calls.size == made.rows.size
      }

      message = reporter.read_line(checked, line) else return
      laid_out = Sheet.of(shown, message)
      for row in laid_out.rows { print(csv_line(laid_out.cells(row))) }
    })
  })

  // This holds after each line too, but a closure with claims can't state an invariant.
  prove (reporter.damaged > 0) == has_met_damage(checked)
  report_damage(reporter)
}

fn csv_line(cells: [Text]) -> Text {
  claim result == csv.format_row(cells, cells.size, ',') + "\n"

  var line = ""
  csv.add_exact_row(edit line, cells, ',', line_ending: :lf)
  line
}

fn report_damage(reporter: Reporter) -> Outcome {
  if reporter.damaged == 0 { return :success }

  Log.line("buoy: damaged messages: {reporter.damaged} of {reporter.messages}")
  :damaged
}

fn report_no_such_group(unknown: NoSuchGroup) {
  known = if unknown.known.is_empty() { "no groups" } else { unknown.known.join(", ") }
  Log.line(
    system.unquoted_line("buoy: no group is named '{unknown.group}' (the layout has {known})")
  )
}

fn run(command: Command) -> Outcome {
  claim before decode_file(_, _) { layout.load returned _ and layout.load never failed }
  claim if succeeds { (result is :rejected) == (layout.load failed _) }

  // Every command checks its layout. If that passes, `decode` decodes its file by it.
  claim if succeeds { layout.load called }
  claim before load_layout(file) {
    command is :check(named) | :decode(named, _) | :table(named, _, _) and identical(file, named)
  }

  claim before decode_file(used, file) {
    last layout.load returned loaded
      and used.items == loaded.items
      and command is :decode(_, named)
      and identical(file, named)
  }

  claim if succeeds and command is :decode(_, _) and result is not :rejected {
    last decode_file returned outcome and result == outcome
  }

  // `table` tabulates its file by it too, unless there's no such group. Then it prints nothing.
  claim before Columns.of(items, group) {
    last layout.load returned loaded
      and items == loaded.items
      and command is :table(_, _, options)
      and group == options.group
  }

  claim before tabulate_file(used, shown, file) {
    last layout.load returned loaded
      and used.items == loaded.items
      and last Columns.of returned found
      and identical(shown, found)
      and command is :table(_, named, _)
      and identical(file, named)
  }

  claim if succeeds and command is :table(_, _, _) and result is not :rejected {
    if Columns.of failed _ {
      result is :misused and Stdout.write never called
    } else {
      last tabulate_file returned outcome and result == outcome
    }
  }

  match command {
    :check(layout_file) => {
      if load_layout(layout_file) is none { return :rejected }
      print_line("the layout is valid")
      :success
    }
    :decode(layout_file, messages_file) => {
      checked = load_layout(layout_file) else return :rejected
      decode_file(checked, messages_file)
    }
    :table(layout_file, messages_file, options) => {
      checked = load_layout(layout_file) else return :rejected
      shown = Columns.of(checked.items, options.group) catch unknown {
        report_no_such_group(unknown)
        return :misused
      }

      tabulate_file(checked, shown, messages_file)
    }
  }
}

fn print_line(text: Str) { io.with_stdout(print => print("{text}\n")) }

fn run_command_line() -> Outcome {
  command = cli.read<Command>("buoy", prints_help: false) catch stop {
    if stop.reason is not :help {
      Log.line("buoy: {stop} (see --help)")
      return :misused
    }

    for line in stop.help { print_line(line) }
    return :success
  }

  run(command)
}

fn main() -> u8 {
  outcome = run_command_line() catch e {
    return io.report(Outcome.io_failed.exit_code, "buoy: {e}")
  }

  outcome.exit_code
}
