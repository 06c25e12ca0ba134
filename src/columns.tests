import ./layout

// Returns the headings after the first three.
fn headings(source: Str, group: Str? = none) -> Text {
  Columns.of(layout.load(source).items, group).headings()[3..].join("|")
}

const nested = """
  n: unsigned 8
  repeat cast[n] \{
    repeat level[n] \{ depth: unsigned 8 unit "m" }
    repeat cast[n] \{ cast: unsigned 8 }
    tilt: signed 8
  }
  repeat casts[n] \{ repeat level[n] \{ salt: unsigned 8 } }
  last: unsigned 8 unit ""
  """

test "only the chosen groups are shown, each in its place" {
  expect headings(nested) == "n|last"
  expect headings(nested, "cast") == "n|cast round|cast.tilt|last"
  expect headings(nested, "cast.level")
    == "n|cast round|cast.level round|cast.level.depth (m)|cast.tilt|last"
  expect headings(nested, "cast.cast")
    == "n|cast round|cast.cast round|cast.cast.cast|cast.tilt|last"
  expect headings(nested, "casts.level") == "n|casts round|casts.level round|casts.level.salt|last"
}

const branches = """
  k: unsigned 8
  if k == 0 \{
    repeat s[1] \{ v: unsigned 8 unit "m/s" }
    t: signed 8
  } else if k == 1 \{
    s: unsigned 8
    t: signed 8 unit "K"
  } else \{
    t: signed 4 unit ""
    repeat s[1] \{
      round: unsigned 8
      v: unsigned 4 unit "m/s"
    }
  }
  """

test "a heading has one column, where it first appears" {
  expect headings(branches, "s") == "k|s round|s.v (m/s)|t|s|t (K)|s.round"
}

test "only a group's full name chooses it" {
  group = each("level", "", ".", "cast.", ".cast", "cas", "Cast", "cast[1]", "cast.tilt", "n")
  expect headings(nested, group) fails NoSuchGroup {
    known: ["cast", "cast.level", "cast.cast", "casts", "casts.level"],
    ..,
  }

  expect headings(branches, group) fails NoSuchGroup { known: ["s"], .. }
}
