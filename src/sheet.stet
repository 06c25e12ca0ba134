// Lays out one message's readings as rows of a table.
//
// A reading's rounds are taken from its name. Having the decoder keep them beside each reading
// made `decode` a quarter slower.
part proofs/sheet

import ./columns { Column, Columns }
import ./decoder { Reading, entries }
import ./report { Message }
import ./tabular

// A row is known by its round in each chosen group, from the outermost, as `decode` writes their
// numbers. One whose inner cells are empty has fewer rounds than there are chosen groups.
pub type Row = List<Text>

// A row's cells are only made when they're asked for, since each row repeats the outer readings.
pub type Sheet {
  pub readonly columns: read Columns,
  pub readonly message: read Message,
  pub readonly rows: List<Row>,
  values: Map<(Text, Text), Text>,  // each reading as it's written, by its name and unit
}
  claim is_index(@values, @message.readings)

  // Every message has a row, and one with no readings, such as a damaged one, has only that.
  claim not @rows.is_empty()
  claim if @message.readings.is_empty() { @rows.size == 1 and @rows[0].is_empty() }
  claim has_every_round(@rows, @message.readings, @columns.chosen)
  claim every row in @rows { is_counted(row, @message.readings, @columns.chosen) }

spec fn is_index(values: Map<(Text, Text), Text>, readings: [Reading]) -> Bool {
  every key: (Text, Text) {
    (values.get(key) else "") == tabular.written(entries(readings), key.0, key.1)
  }
}

// Each round that has a reading within it is part of some row.
spec fn has_every_round(rows: [Row], readings: [Reading], chosen: [Text]) -> Bool {
  every reading in readings {
    every rounds: Row {
      if tabular.is_in(reading.name, chosen, rounds) {
        any row in rows { rounds.is_prefix_of(row) }
      }
    }
  }
}

spec fn is_counted(row: [Text], readings: [Reading], chosen: [Text]) -> Bool {
  row.is_empty() or any reading in readings { tabular.is_in(reading.name, chosen, row) }
}

pub fn Sheet.of(columns: Columns, message: Message) -> Sheet {
  claim terminates
  claim never panics except ["deep recursion"]  // A big number is written out by halves.
  claim identical(result.columns, columns) and identical(result.message, message)

  Sheet {
    columns,
    message,
    rows: find_rows(message.readings, columns.chosen),
    values: index(message.readings),
  }
}

// No reading that has a column is lost: some row of its own round shows it there.
pub proof fn reading_appears(laid_out: Sheet, reading: Reading, rounds: Row, column: Column) {
  spec chosen = laid_out.columns.chosen
  spec readings = entries(laid_out.message.readings)

  require laid_out.message.readings.has(reading), tabular.is_in(reading.name, chosen, rounds)
  require column.depth == rounds.size
  require column.content is :field(field, unit)
    and reading.name == tabular.printed_name(chosen, rounds, field)
    and reading.unit == unit

  claim not tabular.written(readings, reading.name, reading.unit).is_empty()
  claim any row in laid_out.rows {
    rounds.is_prefix_of(row)
      and tabular.cell(readings, chosen, row, column)
        == tabular.written(readings, reading.name, reading.unit)
  }
}

fn index(readings: [Reading]) -> Map<(Text, Text), Text> {
  claim is_index(result, readings)

  var values = Map<(Text, Text), Text>()
  for at, reading in readings {
    invariant is_index(values, readings[..at])

    prove entries(readings[..at + 1])[..at] == entries(readings[..at])
    values[(reading.name, reading.unit)] = "{reading.value}"
  }

  values
}

// A round with a reading gets a row, unless a chosen round inside it does. So does the message.
fn find_rows(readings: [Reading], chosen: [Text]) -> List<Row> {
  claim not result.is_empty()
  claim if readings.is_empty() { result.size == 1 and result[0].is_empty() }
  claim has_every_round(result, readings, chosen)
  claim every row in result { is_counted(row, readings, chosen) }

  var rows = List<Row>(), current: Row = []
  for at, reading in readings {
    // `current` is only ever replaced by a row inside it, or else pushed first.
    invariant has_every_round(rows + [current], readings[..at], chosen)

    rounds = rounds_in(reading.name, chosen)
    if is_within(current, rounds) { continue }
    if not is_within(rounds, current) { rows.push(current) }
    current = rounds
  }

  rows.push(current)
  rows
}

fn is_within(inner: [Text], outer: [Text]) -> Bool {
  claim result == outer.is_prefix_of(inner)

  inner.first_items(outer.size) == outer
}

// The rounds of chosen groups that a name such as "cast[1].level[2].depth" starts with.
fn rounds_in(name: Str, chosen: [Text]) -> Row {
  claim every rounds: Row {
    tabular.is_in(name, chosen, rounds) == rounds.is_prefix_of(result)
  } by {
    leading_rounds_are_right(name, chosen, rounds)
  }

  var found: Row = [], rest = name
  for depth, group in chosen {
    // The rounds that were found, and those still in `rest`, are all of the name's.
    invariant numbers(found) + leading_rounds(rest, chosen[depth..]) == leading_rounds(name, chosen)

    (number, after) = split_round(rest, group) else break
    found.push(number)
    rest = after
  }

  found
}

// Splits "GROUP[NUMBER].REST" into NUMBER and REST.
fn split_round(name: Str, group: Str) -> (Str, Str)? {
  from name

  claim (result is none) == (first_round(name, group) is none)
  claim if result is some((number, rest)) { first_round(name, group) == (number.bytes, rest.bytes) }

  (number, after) = (try name.strip_prefix("{group}[")).cut(']')
  (number, try (try after).strip_prefix("."))
}

fn name_in(chosen: [Text], rounds: [Text], field: Str) -> Text {
  spec meant = tabular.printed_name(chosen, rounds, field)
  claim result == meant

  var name = ""
  for depth, round in rounds {
    invariant depth <= chosen.size
    invariant name + tabular.printed_name(chosen[depth..], rounds[depth..], field) == meant

    name.add("{chosen[depth]}[{round}].")
  }

  name + field
}

pub fn Sheet.cells(self, row: [Text]) -> List<Text> {
  proved require row.size <= @columns.chosen.size

  claim terminates
  claim never panics
  claim result.size == 3 + @columns.list.size
  claim result[0] == signed_decimal(@message.number)
  claim result[1] == signed_decimal(@message.line)
  claim result[2] == @message.status
  claim every at, column in @columns.list {
    result[3 + at] == tabular.cell(entries(@message.readings), @columns.chosen, row, column)
  }

  first: List<Text> = ["{@message.number}", "{@message.line}", @message.status]
  first + @columns.list.map(column => @cell(row, column))
}

fn Sheet.cell(self, row: [Text], column: Column) -> Text {
  claim result == tabular.cell(entries(@message.readings), @columns.chosen, row, column)

  match column.content {
    :round => row.get(column.depth) else ""
    :field(field, unit) => {
      if column.depth > row.size { return "" }
      @values.get((name_in(@columns.chosen, row[..column.depth], field), unit)) else ""
    }
  }
}
