// Compares the layout's checks with a model that follows each path in turn.
import ./layout
import ./tokens { Problem }

// With so few names, uses and declarations often meet.
type Letter = a | b | c

type Part =
  | field(Letter)
  | field_with_missing(Letter)
  | choice(condition: Letter?, then: List<Part>, otherwise: List<Part>)
  | group(name: Letter?, length: Letter?, body: List<Part>)  // With none, its name is its own.

// The fields that one path has read, and the names that its fields and groups have taken.
data Route { fields: Set<Letter> = Set(), taken: Set<Letter> = Set() }

type Paths = List<Route>

// Writes the layout, and notes each line that should be rejected.
type Model {
  lines: List<Text> = [],
  offending: List<Int> = [],
  passed: Set<Int> = Set(),            // the lines that some path to here has been through
  passed_before: List<Set<Int>> = [],  // what that was for each line
  grouped: Set<Int> = Set(),           // the lines that are inside a group
}

fn Model.write(edit self, line: Str, offends: Bool = false) {
  @lines.push(line)
  @passed_before.push(@passed)
  @passed.add(@lines.size)
  if offends { @offending.push(@lines.size) }
}

fn misses(paths: Paths, use: Letter?) -> Bool {
  use is some(letter) and paths.any(path => not path.fields.has(letter))
}

fn clashes(paths: Paths, name: Letter?) -> Bool {
  name is some(letter) and paths.any(path => path.taken.has(letter))
}

fn operand(use: Letter?) -> Text {
  if use is some(letter) { "{letter.name} + 1" } else { "1" }
}

fn Model.follow(edit self, parts: [Part], take paths: Paths) -> Paths {
  for part in parts {
    match part {
      :field(letter) => {
        @write("{letter.name}: unsigned 2", offends: clashes(paths, letter))
        for edit path in paths {
          path.fields.add(letter)
          path.taken.add(letter)
        }
      }
      :field_with_missing(letter) => {
        // Follow the path where it's missing, since the other can only have read more.
        @write("{letter.name}: unsigned 2 missing 3", offends: clashes(paths, letter))
        for edit path in paths { path.taken.add(letter) }
      }
      :choice(condition, then, otherwise) => {
        @write("if {operand(condition)} \{", offends: misses(paths, condition))
        passed_at_fork = @passed
        var after = @follow(then, paths)
        passed_in_then = replace(edit @passed, passed_at_fork)
        @write(`} else {`)
        for path in @follow(otherwise, paths) { after.push_unique(path) }
        @passed.add_all(passed_in_then)
        @write("}")
        paths = after
      }
      :group(name, length, body) => {
        text: Text = if name is some(letter) { letter.name } else { "g{@lines.size}" }
        @write("repeat {text}[{operand(length)}] \{", offends: misses(paths, length))
        if clashes(paths, name) { @offending.push(@lines.size) }
        first = @lines.size + 1
        _ = @follow(body, paths)
        for line in first..=@lines.size { @grouped.add(line) }
        @write("}")
        if name is some(letter) {
          for edit path in paths { path.taken.add(letter) }
        }
      }
    }
  }

  paths
}

fn Model.of(parts: [Part]) -> Model {
  var model = Model {}
  model.write("spare 1")  // An empty layout would be rejected for that.
  _ = model.follow(parts, [Route {}])
  model
}

fn problems(lines: [Text]) -> List<Problem> {
  _ = layout.load(lines.join("\n")) catch rejected { return rejected.problems }
  []
}

test "exactly the lines that some path breaks are rejected" (parts: List<Part>) {
  model = Model.of(parts)
  expect problems(model.lines).map(problem => problem.line) == model.offending
}

test "a missing value that no path to a line goes through doesn't change that line's problems" (
  parts: List<Part>,
) {
  model = Model.of(parts)
  found = problems(model.lines)
  for line in model.offending {
    var edited = copy model.lines
    for at, text in model.lines {
      if not model.passed_before[line - 1].has(at + 1) {
        edited[at] = text.trim_suffix(" missing 3")
      }
    }

    expect problems(edited).filter(problem => problem.line == line)
      == found.filter(problem => problem.line == line)
  }
}

test "a rejected use names the last missing value that can lead to it" (parts: List<Part>) {
  model = Model.of(parts)
  for problem in problems(model.lines) {
    (quoted, some(_)) = problem.message.cut_text(" isn't read ") else continue

    // If the nearest field of that name is in a group, the hint keeps to that group.
    if problem.message.contains("inside the group") { continue }

    field = "{quoted.trim_chars("'")}: unsigned 2 missing 3"
    blamed = model.passed_before[problem.line - 1].keys()
        .filter(line => model.lines[line - 1] == field and not model.grouped.has(line))
        .max()
      else continue
    expect problem.message.ends_with("(see line {blamed}, where it may be missing)")
  }
}
