// Words the problem with a use whose field may not have been read, and points to the likely cause.
import ./paths
import ./syntax { Choice, Expression, Item, Name }

pub type Hints { declarations: Declarations, blamed_lines: Map<Name, Int> }

pub fn Hints.of(items: [Item], unread_uses: Set<Name>) -> Hints {
  var declarations = Declarations {}
  declarations.add_block(items, none)

  var search = MissingSearch { declarations, unread_uses }
  search.visit_block(items)
  blamed_lines = take search.blamed_lines
  Hints { declarations, blamed_lines }
}

pub fn Hints.explain(self, use: Name) -> Text {
  places = @declarations.by_name.get(use.text) else return "no field is named '{use.text}'"
  nearest = up_to_line(places, use.line).last()
    else return "'{use.text}' isn't read until line {places[0].line}"
  inside = if nearest.group is some(group) { ", inside the group '{group}'" } else { "" }

  // If several branches read the name, the one where it may be missing needn't be the nearest.
  hint = match @blamed_lines.get(use) {
    some(line) => "{line}{inside}, where it may be missing"
    none => "{nearest.line}{inside}"
  }

  "'{use.text}' isn't read on every path to here (see line {hint})"
}

// Where the fields of each name are declared, in the order of the layout's text.
type Declarations { by_name: Map<Str, List<Place>> = Map(), count: Int = 0 }

type Place {
  index: Int,  // how many fields, of any name, come before it in the text
  line: Int,
  group: Str?,  // the innermost group's own name, without those around it
  may_be_missing: Bool,
}

fn Declarations.add_block(edit self, items: [Item], group: Str?) {
  from items, group

  for item in items {
    match item {
      :field(field) => {
        may_be_missing = field.missing is not none
        place = Place { index: @count, line: field.name.line, group, may_be_missing }
        @by_name.get_or_insert(field.name.text, []).push(place)
        @count += 1
      }
      :spare(_) => {}
      :choice(choice) => {
        @add_block(choice.then, group)
        @add_block(choice.otherwise, group)
      }
      :group(inner) => @add_block(inner.body, inner.name.text)
    }
  }
}

// The places on this line or above it, in any branch. The last of them counts as the nearest.
fn up_to_line(places: [Place], line: Int) -> [Place] {
  places[..places.partition_point(place => place.line <= line)]
}

// Goes through a layout in the order of its text, and finds the line of the `missing` to blame for
// each unread use, if there is one.
type MissingSearch {
  declarations: read Declarations,
  unread_uses: read Set<Name>,
  leads_here: List<Bool> = [],  // for each field so far, whether a path goes from it to here
  blamed_lines: Map<Name, Int> = Map(),
}

fn MissingSearch.visit_block(edit self, items: [Item]) {
  for item in items {
    match item {
      :field(_) => @leads_here.push(true)
      :spare(_) => {}
      :choice(choice) => @visit_choice(choice)
      :group(group) => {
        @visit_uses(group.length)
        @visit_block(group.body)
      }
    }
  }
}

fn MissingSearch.visit_choice(edit self, choice: Choice) {
  @visit_uses(choice.condition)
  start = @leads_here.size
  @visit_block(choice.then)
  end = @leads_here.size

  // No path goes from the first branch into the second, but both lead to what follows the `if`.
  @leads_here[start..end].fill(false)
  @visit_block(choice.otherwise)
  @leads_here[start..end].fill(true)
}

fn MissingSearch.visit_uses(edit self, expression: Expression) {
  for use in paths.uses_in(expression) {
    if @unread_uses.has(use) and @line_to_blame(use) is some(line) {
      // A line may use a name in several branches, and gets one hint for all of them.
      edit blamed = @blamed_lines.get_or_insert(use, line)
      blamed = max(blamed, line)
    }
  }
}

// Finds the last `missing` that leads here, among this name's fields in the nearest one's group.
fn MissingSearch.line_to_blame(self, use: Name) -> Int? {
  places = up_to_line(try @declarations.by_name.get(use.text), use.line)
  nearest = try places.last()
  blamed = try places.last_where(
    place => place.may_be_missing
      and place.group == nearest.group
      and @leads_here.get(place.index) == true
  )
  blamed.line
}
