// Returns the layout's problems, each as "LINE: MESSAGE".
fn problems(lines: [Str]) -> List<Text> {
  _ = load(lines.join("\n")) catch rejected {
    return rejected.problems.map(problem => "{problem.line}: {problem.message}")
  }

  []
}

test "a field that's read in one branch can be used there, but not afterward" {
  expect problems(["a: unsigned 1", `if a {`, "n: unsigned 3", `if n {}`, "}", `if n {}`])
    == ["6: 'n' isn't read on every path to here (see line 3)"]
}

test "a field that's read in one branch can't be used in the other" {
  expect problems(["a: unsigned 1", `if a { n: unsigned 3 } else {`, `if n {}`, "}"])
    == ["3: 'n' isn't read on every path to here (see line 2)"]
}

test "a field that's read in every branch can be used afterward" {
  start = ["a: unsigned 2", `if a == 0 { n: unsigned 3 } else if a == 1 { n: signed 5`]
  expect problems([start[0], start[1], `} else { n: unsigned 7 }`, `if n {}`]) == []
  expect problems([start[0], start[1], "}", `if n {}`])
    == ["4: 'n' isn't read on every path to here (see line 2)"]
}

test "every offending line is named" {
  expect problems([`if later {}`, "later: unsigned 1", `if later or typo {}`])
    == ["1: 'later' isn't read until line 2", "3: no field is named 'typo'"]
}

test "a count that's read in just one branch can't be a length afterward" {
  expect problems(["a: unsigned 1", `if a { n: unsigned 3 }`, `repeat g[1 + n] { x: signed 4 }`])
    == ["3: 'n' isn't read on every path to here (see line 2)"]
}

test "a group's fields can be used later in the same round, and nowhere else" {
  expect problems(["a: unsigned 1", `repeat g[a] {`, "n: unsigned 3", `repeat h[n + a] {}`, "}"])
    == []
  expect problems([`repeat g[2] {`, `repeat h[n] {}`, "n: unsigned 3", "}"])
    == ["2: 'n' isn't read until line 3"]
  expect problems([`repeat g[n] {`, "n: unsigned 3", "}"]) == ["1: 'n' isn't read until line 2"]
  expect problems([`repeat g[2] { n: unsigned 3 }`, `repeat h[n] {}`])
    == ["2: 'n' isn't read on every path to here (see line 1, inside the group 'g')"]
}

test "a field that may be missing can't be in a condition or a length" {
  use = each(
    `if n {}`,
    `if 0 and n == 7 {}`,
    `repeat g[n] {}`,
    `repeat g[2] { repeat h[1 + n] {} }`,
  )
  expect problems(["n: unsigned 3 missing 7", use])
    == ["2: 'n' isn't read on every path to here (see line 1, where it may be missing)"]
}

test "a field that may be missing in just one branch can't be used afterward" {
  expect problems([`if 1 { n: signed 3 missing 0`, `} else { n: signed 3 }`, `if n {}`])
    == ["3: 'n' isn't read on every path to here (see line 1, where it may be missing)"]
  expect problems([`if 1 { n: signed 3`, `} else { n: signed 3 missing 0 }`, `if n {}`])
    == ["3: 'n' isn't read on every path to here (see line 2, where it may be missing)"]
}

test "a field that may be missing isn't held against another of its name" {
  expect problems([`if 1 { n: signed 3 missing 0 } else {`, "n: signed 3", `if n {}`, "}"]) == []
  group = `repeat g[2] { n: signed 3 missing 0 }`
  expect problems([group, "n: signed 3", `if n {}`]) == []
  expect problems([group, `if 1 { n: signed 3 }`, `if n {}`])
    == ["3: 'n' isn't read on every path to here (see line 2)"]
}

test "a missing value is only blamed if its branch can lead to the use" {
  start = "mode: unsigned 8\nif mode == 1 \{\nn: unsigned 8 missing 255\n} else \{"
  use = `repeat g[n] { x: unsigned 8 }`
  expect problems([start, `if mode == 2 { n: unsigned 8 }`, use, "}"])
    == ["6: 'n' isn't read on every path to here (see line 5)"]
  expect problems([start, use, "}"]) == ["5: 'n' isn't read on every path to here (see line 3)"]
  expect problems([start, "n: unsigned 8", "}", use])
    == ["7: 'n' isn't read on every path to here (see line 3, where it may be missing)"]
}

test "a missing value on the use's own line is only blamed if it can lead to the use" {
  cannot_lead = each(
    `if n { n: signed 3 missing 0 }`,
    `if 1 { if n {} } else { n: signed 3 missing 0 }`,
    `if 1 { n: signed 3 missing 0 } else if n {}`,
  )
  expect problems([cannot_lead]) == ["1: 'n' isn't read on every path to here (see line 1)"]
  expect problems(["a: unsigned 8", cannot_lead])
    == ["2: 'n' isn't read on every path to here (see line 2)"]

  // Just one of line 3's two uses comes after the missing value.
  expect problems([`if 1 {`, "n: signed 3 missing 0", `if n {} } else if n {}`])
    == ["3: 'n' isn't read on every path to here (see line 2, where it may be missing)"]
}

test "a missing value inside a group is named with its group" {
  hint = "see line 3, inside the group 'cast', where it may be missing"
  expect problems([
    `repeat cast[2] {`,
    "deep: unsigned 1",
    `if deep { n: unsigned 7 missing 127 } else {`,
    "n: unsigned 3",
    "}",
    `repeat level[n] { x: unsigned 8 }`,
    "}",
  ]) == ["6: 'n' isn't read on every path to here ({hint})"]
}

test "the hint about a missing value tells groups apart only by their own names" {
  nested = `repeat a[2] { repeat g[2] { n: signed 3 missing 0 } }`
  start = "3: 'n' isn't read on every path to here"
  expect problems([nested, `repeat g[2] { n: signed 3 }`, `if n {}`])
    == ["{start} (see line 1, inside the group 'g', where it may be missing)"]
  expect problems([nested, `repeat h[2] { n: signed 3 }`, `if n {}`])
    == ["{start} (see line 2, inside the group 'h')"]
}

test "an earlier field can't stand in for a missing one of its name" {
  expect problems(["n: signed 3", `repeat g[2] {`, "n: signed 3 missing 0", `if n {}`, "}"])
    == ["3: the name 'n' is already taken on line 1"]
}

test "a name can't be declared twice on one path" {
  expect problems(["a: unsigned 1", "a: signed 2"])
    == ["2: the name 'a' is already taken on line 1"]
  expect problems(["a: unsigned 1", `if a { b: signed 2 }`, `repeat b[2] {}`])
    == ["3: the name 'b' is already taken on line 2"]
  expect problems(["n: unsigned 1", `repeat g[2] {`, `if n { n: signed 2 }`, `repeat h[n] {}`, "}"])
    == ["3: the name 'n' is already taken on line 1"]
}

test "a name is free again in another branch, and after its group" {
  expect problems(["a: unsigned 1", `if a { b: signed 2 } else { repeat b[2] {} }`]) == []
  expect problems([`repeat x[2] { x: signed 2 }`, `repeat g[2] { y: signed 2 }`, "y: signed 2"])
    == []
}

test "problems of both kinds come in the order of their lines" {
  found = problems(["a: unsigned 1", `if b {}`, "a: unsigned 1", `if b {}`])
  expect found.map(problem => problem[..1]) == ["2", "3", "4"]
}
