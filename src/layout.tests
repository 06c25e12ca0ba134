// Returns the layout's problems, each as "LINE: MESSAGE".
fn problems(lines: [Str]) -> List<Text> {
  _ = load(lines.join("\n")) catch rejected {
    return rejected.problems.map(problem => "{problem.line}: {problem.message}")
  }

  []
}

test "a field that's read in one branch can be used there, but not afterward" {
  expect problems(["a: unsigned 1", `if a {`, "n: unsigned 3", `if n {}`, "}", `if n {}`])
    == ["6: 'n' isn't read on every path to this line"]
}

test "a field that's read in one branch can't be used in the other" {
  expect problems(["a: unsigned 1", `if a { n: unsigned 3 } else {`, `if n {}`, "}"])
    == ["3: 'n' isn't read on every path to this line"]
}

test "a field that's read in every branch can be used afterward" {
  start = ["a: unsigned 2", `if a == 0 { n: unsigned 3 } else if a == 1 { n: signed 5`]
  expect problems([start[0], start[1], `} else { n: unsigned 7 }`, `if n {}`]) == []
  expect problems([start[0], start[1], "}", `if n {}`])
    == ["4: 'n' isn't read on every path to this line"]
}

test "every offending line is named" {
  expect problems([`if later {}`, "later: unsigned 1", `if later or typo {}`]) == [
    "1: 'later' isn't read on every path to this line",
    "3: 'typo' isn't read on every path to this line",
  ]
}

test "a count that's read in just one branch can't be a length afterward" {
  expect problems(["a: unsigned 1", `if a { n: unsigned 3 }`, `repeat g[1 + n] { x: signed 4 }`])
    == ["3: 'n' isn't read on every path to this line"]
}

test "a group's fields can be used later in the same round, and nowhere else" {
  expect problems(["a: unsigned 1", `repeat g[a] {`, "n: unsigned 3", `repeat h[n + a] {}`, "}"])
    == []
  expect problems([`repeat g[2] {`, `repeat h[n] {}`, "n: unsigned 3", "}"])
    == ["2: 'n' isn't read on every path to this line"]
  expect problems([`repeat g[n] {`, "n: unsigned 3", "}"])
    == ["1: 'n' isn't read on every path to this line"]
  expect problems([`repeat g[2] { n: unsigned 3 }`, `repeat h[n] {}`])
    == ["2: 'n' isn't read on every path to this line"]
}
