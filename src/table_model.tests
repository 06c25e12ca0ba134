// A plain model of a table, which works from what a made-up buoy sent and not from readings' names.
// It shares no code with the program. With no `--group`, `group` is empty.
import ./made_up { Design, Field, Part, Sent }

// A row's cells, by their headings.
pub type Cells = Map<Text, Text>

// A column that some table has, and the full name of the group that has to be chosen for it.
data Candidate { heading: Text, owner: Text }

fn full_name(outer: Str, name: Str) -> Text {
  if outer == "" { name } else { "{outer}.{name}" }
}

fn is_chosen(name: Str, group: Str) -> Bool { "{group}.".starts_with("{name}.") }

fn heading(outer: Str, field: Field) -> Text {
  full_name(outer, field.name) + if field.unit() == "" { "" } else { " ({field.unit()})" }
}

fn candidates(parts: [Part], outer: Str) -> List<Candidate> {
  var found = List<Candidate>()
  for part in parts {
    match part {
      :field(field) => found.push(Candidate { heading: heading(outer, field), owner: outer })
      :spare(_) => {}
      :choice(_, _, then, otherwise) => found += candidates(then + otherwise, outer)
      :group(name, _, body) => {
        owner = full_name(outer, name)
        found.push(Candidate { heading: "{owner} round", owner })
        found += candidates(body, owner)
      }
    }
  }

  found
}

// The empty name, and then each group's.
pub fn groups(design: Design) -> List<Text> {
  Set.of(candidates(design.parts, "").map(column => column.owner)).keys()
}

pub fn headings(design: Design, group: Str) -> List<Text> {
  var all: List<Text> = ["message number", "line number", "message status"]
  for column in candidates(design.parts, "") {
    if column.owner == "" or is_chosen(column.owner, group) { all.push_unique(column.heading) }
  }

  all
}

fn has_reading(sent: Sent) -> Bool { not sent.readings.is_empty() or sent.inner.any(has_reading) }

// `name` is the full name of the group that `sent` is a round of, and `cells` has what's around it.
pub fn rows(sent: Sent, name: Str, group: Str, take cells: Cells) -> List<Cells> {
  if name != "" { cells["{name} round"] = "{sent.round}" }
  for (field, reading) in sent.readings { cells[heading(name, field)] = reading }

  var found = List<Cells>()
  for round in sent.inner {
    inner_name = full_name(name, round.group)
    if is_chosen(inner_name, group) and has_reading(round) {
      found += rows(round, inner_name, group, cells)
    }
  }

  if found.is_empty() { [cells] } else { found }
}

// No made-up cell holds a double quote.
pub fn line(cells: [Text]) -> Text {
  cells.map(cell => if cell.has(',') { "\"{cell}\"" } else { cell }).join(",") + "\n"
}
