import ./layout
import ./report { Reporter }

// Returns the message's rows without their first three cells, as "CELL,CELL CELL,CELL".
fn rows(source: Str, group: Str?, hex: Str) -> Text {
  checked = layout.load(source)
  shown = Columns.of(checked.items, group)
  var reporter = Reporter.new()
  message = reporter.read_line(checked, hex) else panic("not a message")
  sheet = Sheet.of(shown, message)
  sheet.rows.map(row => sheet.cells(row)[3..].join(",")).join(" ")
}

const nested = """
  n: unsigned 4
  repeat g[n] \{
    m: unsigned 4
    repeat h[m] \{ x: unsigned 4 }
    y: unsigned 4
  }
  z: unsigned 4
  """

test "a row has the readings around its round, from before and after it" {
  expect rows(nested, none, "2278519634") == "2,3"
  expect rows(nested, "g", "2278519634") == "2,1,2,5,3 2,2,1,6,3"
  expect rows(nested, "g.h", "2278519634") == "2,1,2,1,7,5,3 2,1,2,2,8,5,3 2,2,1,1,9,6,3"
}

test "a message or an outer round with no inner rounds still has a row" {
  expect rows(nested, "g.h", "03") == "0,,,,,,3"
  expect rows(nested, "g.h", "3041950630") == "3,1,0,,,4,3 3,2,1,1,9,5,3 3,3,0,,,6,3"
  expect rows("repeat g[2] \{ spare 4 }", each(none, "g"), "00") == ""
}

test "a damaged message has one row, with none of its readings" {
  expect rows(nested, "g.h", each("22785196", "227", "zz")) == ",,,,,,"
}

test "a round counts if it has a reading anywhere within it, even one that isn't shown" {
  source = """
    on: unsigned 4
    repeat g[2] \{
      repeat h[2] \{ spare 2 }
      repeat hidden[on] \{ x: unsigned 4 }
    }
    """
  expect rows(source, "g", "0000") == "0,"
  expect rows(source, "g.h", "0000") == "0,,"
  expect rows(source, "g", "107080") == "1,1 1,2"
  expect rows(source, "g.h", "107080") == "1,1, 1,2,"
}

test "a cell only has a reading of its own round and unit" {
  source = """
    repeat g[3] \{
      k: unsigned 4
      if k == 1 \{ v: unsigned 4 unit "m" } else if k == 2 \{ v: unsigned 4 unit "ft" }
    }
    """
  expect rows(source, "g", "172800") == "1,1,7, 2,2,,8 3,0,,"
}

test "a group whose name only looks like the chosen one's gets no rows" {
  source = """
    repeat gg[2] \{ repeat g[1] \{ x: unsigned 4 } }
    repeat g[1] \{ x: unsigned 4 }
    """
  expect rows(source, "g", "7890") == "1,9"
}
