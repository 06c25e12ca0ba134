// Words the problem with a use whose field may not have been read, and points to the likely cause.
import ./paths
import ./syntax { Choice, Expression, Item, Name }

pub type Hints { declarations: Declarations, blamed_lines: Map<Name, Int> }

pub fn Hints.of(items: [Item], unread_uses: Set<Name>) -> Hints {
  var declarations = Declarations {}
  declarations.add_block(items, none)

  var search = MissingSearch { declarations, unread_uses }
  search.visit_block(items, none)
  blamed_lines = take search.blamed_lines
  Hints { declarations, blamed_lines }
}

pub fn Hints.explain(self, use: Name) -> Text {
  places = @declarations.by_name.get(use.text) else return "no field is named '{use.text}'"
  nearest =
    @declarations.nearest(use) else return "'{use.text}' isn't read until line {places[0].line}"
  inside = if nearest.group is some(group) { ", inside the group '{group}'" } else { "" }

  // If several branches read the name, the one where it may be missing needn't be the nearest.
  hint = match @blamed_lines.get(use) {
    some(line) => "{line}{inside}, where it may be missing"
    none => "{nearest.line}{inside}"
  }

  "'{use.text}' isn't read on every path to here (see line {hint})"
}

// Where the fields of each name are declared, in the order of the lines.
type Declarations { by_name: Map<Text, List<Place>> = Map() }

// `group` is the innermost group's own name, without those of the groups around it.
type Place { line: Int, group: Text? }

fn Declarations.add_block(edit self, items: [Item], group: Str?) {
  for item in items {
    match item {
      :field(field) =>
        @by_name.get_or_insert(field.name.text, []).push(Place { line: field.name.line, group })
      :spare(_) => {}
      :choice(choice) => {
        @add_block(choice.then, group)
        @add_block(choice.otherwise, group)
      }
      :group(inner) => @add_block(inner.body, inner.name.text)
    }
  }
}

// The last field of this name that's on the use's line or above it, in any branch.
fn Declarations.nearest(self, use: Name) -> read Place? {
  places = try @by_name.get(use.text)
  places[..places.partition_point(place => place.line <= use.line)].last()
}

// Goes through a layout from the top, and finds the `missing` to blame for each unread use. That's
// the last one on a path to the use, among the fields with the name and the group of its nearest.
type MissingSearch {
  declarations: read Declarations,
  unread_uses: read Set<Name>,
  suspects: List<Suspect> = [],
  suspect_indexes: Map<(Text, Text?), List<Int>> = Map(),  // by the field's name and group
  blamed_lines: Map<Name, Int> = Map(),
}

// A field with `missing` that the search has passed. It's on a path to where the search is now,
// unless they're in opposite branches of an `if`.
type Suspect { line: Int, is_on_path: Bool = true }

fn MissingSearch.visit_block(edit self, items: [Item], group: Str?) {
  for item in items {
    match item {
      :field(field) if field.missing is not none => {
        @suspect_indexes.get_or_insert((field.name.text, group), []).push(@suspects.size)
        @suspects.push(Suspect { line: field.name.line })
      }
      :field(_) | :spare(_) => {}
      :choice(choice) => @visit_choice(choice, group)
      :group(inner) => {
        @visit_uses(inner.length)
        @visit_block(inner.body, inner.name.text)
      }
    }
  }
}

fn MissingSearch.visit_choice(edit self, choice: Choice, group: Str?) {
  @visit_uses(choice.condition)
  start = @suspects.size
  @visit_block(choice.then, group)
  end = @suspects.size

  // No path goes from the first branch into the second, but both lead to what follows the `if`.
  for edit suspect in @suspects[start..end] { suspect.is_on_path = false }
  @visit_block(choice.otherwise, group)
  for edit suspect in @suspects[start..end] { suspect.is_on_path = true }
}

fn MissingSearch.visit_uses(edit self, expression: Expression) {
  for use in paths.uses_in(expression) {
    if @unread_uses.has(use) and @line_to_blame(use) is some(line) {
      // A line may use a name in several branches, and gets one hint for all of them.
      edit blamed = @blamed_lines.get_or_insert(use, line)
      blamed = max(blamed, line)
    }
  }
}

fn MissingSearch.line_to_blame(self, use: Name) -> Int? {
  nearest = try @declarations.nearest(use)
  indexes = try @suspect_indexes.get((use.text, nearest.group))
  last = try indexes.last_where(index => @suspects[index].is_on_path)
  @suspects[last].line
}
