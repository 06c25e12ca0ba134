// Compares the layout's checks with a model that follows each path in turn.
import ./layout

// With so few names, uses and declarations often meet.
type Letter = a | b | c

type Part =
  | field(Letter)
  | choice(condition: Letter?, then: List<Part>, otherwise: List<Part>)
  | group(length: Letter?, body: List<Part>)

// A path is the set of fields that it has read.
type Paths = List<Set<Letter>>

// Writes the layout, and notes each line that should be rejected.
type Model { lines: List<Text> = [], offending: List<Int> = [] }

fn Model.write(edit self, line: Str, offends: Bool = false) {
  @lines.push(line)
  if offends { @offending.push(@lines.size) }
}

fn misses(paths: Paths, use: Letter?) -> Bool {
  use is some(letter) and paths.any(path => not path.has(letter))
}

fn operand(use: Letter?) -> Text {
  if use is some(letter) { "{letter.name} + 1" } else { "1" }
}

fn Model.follow(edit self, parts: [Part], take paths: Paths) -> Paths {
  for part in parts {
    match part {
      :field(letter) => {
        @write("{letter.name}: unsigned 2", offends: paths.any(path => path.has(letter)))
        for edit path in paths { path.add(letter) }
      }
      :choice(condition, then, otherwise) => {
        @write("if {operand(condition)} \{", offends: misses(paths, condition))
        var after = @follow(then, paths)
        @write(`} else {`)
        for path in @follow(otherwise, paths) { after.push_unique(path) }
        @write("}")
        paths = after
      }
      :group(length, body) => {
        @write("repeat g{@lines.size}[{operand(length)}] \{", offends: misses(paths, length))
        _ = @follow(body, paths)
        @write("}")
      }
    }
  }

  paths
}

fn rejected_lines(source: Str) -> List<Int> {
  _ = layout.load(source) catch rejected { return rejected.problems.map(problem => problem.line) }
  []
}

test "exactly the lines that some path breaks are rejected" (parts: List<Part>) {
  var model = Model {}
  model.write("spare 1")  // An empty layout would be rejected for that.
  _ = model.follow(parts, [Set()])
  expect rejected_lines(model.lines.join("\n")) == model.offending
}
