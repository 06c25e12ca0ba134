// Lays out one message's readings as rows of a table.
//
// A reading's rounds are taken from its name. Having the decoder keep them beside each reading
// made `decode` a quarter slower.
import ./columns { Column, Columns }
import ./decoder { Reading }
import ./report { Message }

// A row is known by its round in each chosen group, from the outermost, as `decode` writes their
// numbers. One whose inner cells are empty has fewer rounds than there are chosen groups.
pub type Row = List<Text>

// A row's cells are only made when they're asked for, since each row repeats the outer readings.
pub type Sheet {
  pub readonly columns: read Columns,
  pub readonly message: read Message,
  pub readonly rows: List<Row>,
  values: Map<(Text, Text), Text>,  // each reading as it's written, by its name and unit
}

pub fn Sheet.of(columns: Columns, message: Message) -> Sheet {
  Sheet {
    columns,
    message,
    rows: find_rows(message.readings, columns.chosen),
    values: index(message.readings),
  }
}

fn index(readings: [Reading]) -> Map<(Text, Text), Text> {
  var values = Map<(Text, Text), Text>()
  for reading in readings { values[(reading.name, reading.unit)] = "{reading.value}" }
  values
}

// A round with a reading gets a row, unless a chosen round inside it does. So does the message.
fn find_rows(readings: [Reading], chosen: [Text]) -> List<Row> {
  var rows = List<Row>(), current: Row = []
  for reading in readings {
    rounds = rounds_in(reading.name, chosen)
    if is_within(current, rounds) { continue }
    if not is_within(rounds, current) { rows.push(current) }
    current = rounds
  }

  rows.push(current)
  rows
}

fn is_within(inner: [Text], outer: [Text]) -> Bool { inner.first_items(outer.size) == outer }

// The rounds of chosen groups that a name such as "cast[1].level[2].depth" starts with.
fn rounds_in(name: Str, chosen: [Text]) -> Row {
  var rounds: Row = [], rest = name
  for group in chosen {
    inside = rest.strip_prefix("{group}[") else break
    (number, some(after)) = inside.cut_text("].") else break
    rounds.push(number)
    rest = after
  }

  rounds
}

fn name_in(chosen: [Text], rounds: [Text], field: Str) -> Text {
  var name = ""
  for depth, round in rounds { name.add("{chosen[depth]}[{round}].") }
  name + field
}

pub fn Sheet.cells(self, row: [Text]) -> List<Text> {
  first: List<Text> = ["{@message.number}", "{@message.line}", @message.status]
  first + @columns.list.map(column => @cell(row, column))
}

fn Sheet.cell(self, row: [Text], column: Column) -> Text {
  match column.content {
    :round => row.get(column.depth) else ""
    :field(field, unit) => {
      if column.depth > row.size { return "" }
      @values.get((name_in(@columns.chosen, row[..column.depth], field), unit)) else ""
    }
  }
}
