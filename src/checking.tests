// Compares the layout's checks with a model that follows each path in turn.
import ./layout

// With so few names, uses and declarations often meet.
type Letter = a | b | c

type Part =
  | field(Letter)
  | field_with_missing(Letter)
  | choice(condition: Letter?, then: List<Part>, otherwise: List<Part>)
  | group(name: Letter?, length: Letter?, body: List<Part>)  // With none, its name is its own.

// The fields that one path has read, and the names that its fields and groups have taken.
data Route { fields: Set<Letter> = Set(), taken: Set<Letter> = Set() }

type Paths = List<Route>

// Writes the layout, and notes each line that should be rejected.
type Model { lines: List<Text> = [], offending: List<Int> = [] }

fn Model.write(edit self, line: Str, offends: Bool = false) {
  @lines.push(line)
  if offends { @offending.push(@lines.size) }
}

fn misses(paths: Paths, use: Letter?) -> Bool {
  use is some(letter) and paths.any(path => not path.fields.has(letter))
}

fn clashes(paths: Paths, name: Letter?) -> Bool {
  name is some(letter) and paths.any(path => path.taken.has(letter))
}

fn operand(use: Letter?) -> Text {
  if use is some(letter) { "{letter.name} + 1" } else { "1" }
}

fn Model.follow(edit self, parts: [Part], take paths: Paths) -> Paths {
  for part in parts {
    match part {
      :field(letter) => {
        @write("{letter.name}: unsigned 2", offends: clashes(paths, letter))
        for edit path in paths {
          path.fields.add(letter)
          path.taken.add(letter)
        }
      }
      :field_with_missing(letter) => {
        // Follow the path where it's missing, since the other can only have read more.
        @write("{letter.name}: unsigned 2 missing 3", offends: clashes(paths, letter))
        for edit path in paths { path.taken.add(letter) }
      }
      :choice(condition, then, otherwise) => {
        @write("if {operand(condition)} \{", offends: misses(paths, condition))
        var after = @follow(then, paths)
        @write(`} else {`)
        for path in @follow(otherwise, paths) { after.push_unique(path) }
        @write("}")
        paths = after
      }
      :group(name, length, body) => {
        text: Text = if name is some(letter) { letter.name } else { "g{@lines.size}" }
        @write("repeat {text}[{operand(length)}] \{", offends: misses(paths, length))
        if clashes(paths, name) { @offending.push(@lines.size) }
        _ = @follow(body, paths)
        @write("}")
        if name is some(letter) {
          for edit path in paths { path.taken.add(letter) }
        }
      }
    }
  }

  paths
}

fn rejected_lines(source: Str) -> List<Int> {
  _ = layout.load(source) catch rejected { return rejected.problems.map(problem => problem.line) }
  []
}

test "exactly the lines that some path breaks are rejected" (parts: List<Part>) {
  var model = Model {}
  model.write("spare 1")  // An empty layout would be rejected for that.
  _ = model.follow(parts, [Route {}])
  expect rejected_lines(model.lines.join("\n")) == model.offending
}
