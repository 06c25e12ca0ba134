// What a table should hold for a message's readings. Only claims use it. `chosen` has the chosen
// groups' own names and `row` has a round's number for some of them, both from the outermost.
import ./columns { Column }
import ./meaning { Entry }

// The name that `decode` prints for a field that's read in this row's innermost round.
pub spec fn printed_name(chosen: [Text], row: [Text], field: [u8]) -> List<u8> {
  if chosen.is_empty() or row.is_empty() { return field }
  chosen[0].bytes + "[" + row[0] + "]." + printed_name(chosen[1..], row[1..], field)
}

// The reading as `decode` writes it, or nothing if there's none. A checked layout has no clashing
// names, so there's at most one.
pub spec fn written(readings: [Entry], name: [u8], unit: [u8]) -> List<u8> {
  reading = readings.last_where(entry => entry.name == name and entry.unit == unit) else return []
  reading.amount.written()
}

pub spec fn cell(readings: [Entry], chosen: [Text], row: [Text], column: Column) -> List<u8> {
  match column.content {
    :round => if column.depth < row.size { row[column.depth].bytes } else { [] }
    :field(field, unit) => if column.depth <= row.size {
      written(readings, printed_name(chosen, row[..column.depth], field), unit)
    } else {
      []
    }
  }
}

// Whether a reading of this name is somewhere within these rounds of the chosen groups.
pub spec fn is_in(name: [u8], chosen: [Text], rounds: [Text]) -> Bool {
  rounds.size <= chosen.size
    and rounds.all(round => not round.bytes.has(']'))
    and printed_name(chosen, rounds, "").is_prefix_of(name)
}
