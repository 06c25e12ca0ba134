// Works out a table's columns, which depend only on the layout and the group that was asked for.
import ./syntax { Field, Group, Item }

pub type Content = round | field(name: Text, unit: Text)

// `depth` is the number of groups around the `repeat` or the field.
pub data Column { heading: Text, depth: Size, content: Content }

pub data Columns {
  chosen: List<Text>,  // the chosen groups' own names, from the outermost
  list: List<Column>,  // the columns after the three that every table has
}

// `known` has the full name of each of the layout's groups.
pub data NoSuchGroup { group: Text, known: List<Text> }

// `group` is a full name, as in "cast.level".
pub fn Columns.of(items: [Item], group: Str?) -> Columns {
  var survey = Survey {}
  if group is some(name) { survey.chosen = name.split('.').map(part => copy part) }
  survey.visit_block(items, "", 0, is_shown: true)
  if group is some(name) and not survey.groups.has(name) {
    fail NoSuchGroup { group: name, known: survey.groups.keys() }
  }

  Columns { chosen: survey.chosen, list: survey.columns.keys() }
}

pub fn Columns.headings(self) -> List<Text> {
  claim result.size == 3 + @list.size

  first: List<Text> = ["message number", "line number", "message status"]
  first + @list.map(column => column.heading)
}

// Each set keeps the order in which its members first appear.
type Survey { chosen: List<Text> = [], columns: Set<Column> = Set(), groups: Set<Text> = Set() }

// `prefix` goes before each item's name. The block is shown if every group around it is chosen.
fn Survey.visit_block(edit self, items: [Item], prefix: Str, depth: Size, is_shown: Bool) {
  for item in items {
    match item {
      :field(field) => if is_shown { @columns.add(field_column(field, prefix, depth)) }
      :spare(_) => {}
      :choice(choice) => {
        @visit_block(choice.then, prefix, depth, is_shown)
        @visit_block(choice.otherwise, prefix, depth, is_shown)
      }
      :group(group) => {
        name = "{prefix}{group.name.text}"
        @groups.add(name)
        is_chosen = is_shown and @chosen.get(depth) == group.name.text
        if is_chosen {
          @columns.add(Column { heading: "{name} round", depth, content: :round })
        }

        @visit_block(group.body, "{name}.", depth + 1, is_chosen)
      }
    }
  }
}

fn field_column(field: Field, prefix: Str, depth: Size) -> Column {
  var heading = "{prefix}{field.name.text}"
  if not field.unit.is_empty() { heading.add(" ({field.unit})") }
  Column { heading, depth, content: :field(field.name.text, field.unit) }
}
