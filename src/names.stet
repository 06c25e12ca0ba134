// Checks that each name in a layout means one thing, and tells where a name's fields are.
import ./paths
import ./syntax { Expression, Item, Name }
import ./tokens { Problem }

// Finds each field or group whose name may already be taken on a path to it. Besides keeping the
// readings apart, this stops a field that's read in one branch from hiding an earlier one.
pub fn find_clashes(items: [Item]) -> List<Problem> {
  var search = ClashSearch {}
  _ = search.visit_block(items)
  take search.problems
}

// `taken` has the line of each name that some path has declared so far.
type ClashSearch { taken: Map<Text, Int> = Map(), problems: List<Problem> = [] }

// Returns the names that the items may declare, and leaves `taken` as it was.
fn ClashSearch.visit_block(edit self, items: [Item]) -> List<Name> {
  var declared = List<Name>()
  for item in items {
    for name in @visit_item(item) {
      if @taken.has(name.text) { continue }
      @taken[name.text] = name.line
      declared.push(name)
    }
  }

  for name in declared { _ = @taken.swap_remove(name.text) }
  declared
}

fn ClashSearch.visit_item(edit self, item: Item) -> List<Name> {
  match item {
    :field(field) => {
      @check_is_free(field.name)
      [field.name]
    }
    :spare(_) => []
    :choice(choice) => @visit_block(choice.then) + @visit_block(choice.otherwise)
    :group(group) => {
      @check_is_free(group.name)
      _ = @visit_block(group.body)  // The names inside a group are free again after it.
      [group.name]
    }
  }
}

fn ClashSearch.check_is_free(edit self, name: Name) {
  if @taken.get(name.text) is some(line) {
    @problems.push(Problem {
      line: name.line,
      message: "the name '{name.text}' is already taken on line {line}",
    })
  }
}

// Where each field is declared, in the order of the lines, and where each name is used. One line
// may use a name several times.
pub type FieldIndex { places: Map<Text, List<Place>> = Map(), uses: Map<Name, List<Point>> = Map() }

type Place { line: Int, point: Point, group: Text?, may_be_missing: Bool }

// A point in a layout, told by how many fields come before it: as the layout is written, and with
// the two branches of every `if` swapped.
type Point { written: Int = 0, swapped: Int = 0 }

// A field in the other branch of an `if` comes first in just one of the two orders.
fn Place.leads_to(self, use: Point) -> Bool {
  @point.written < use.written and @point.swapped < use.swapped
}

pub fn FieldIndex.of(items: [Item]) -> FieldIndex {
  var index = FieldIndex {}
  index.add_block(items, none, Point {})
  index
}

fn FieldIndex.add_block(edit self, items: [Item], group: Str?, start: Point) {
  var point = start
  for item in items {
    match item {
      :field(field) => {
        may_be_missing = field.missing is not none
        place = Place { line: field.name.line, point, group, may_be_missing }
        @places.get_or_insert(field.name.text, []).push(place)
      }
      :spare(_) => {}
      :choice(choice) => {
        @add_uses(choice.condition, point)
        swapped = point.swapped + choice.otherwise.sum(count_fields)
        @add_block(choice.then, group, Point { ..point, swapped })
        written = point.written + choice.then.sum(count_fields)
        @add_block(choice.otherwise, group, Point { ..point, written })
      }
      :group(inner) => {
        @add_uses(inner.length, point)
        @add_block(inner.body, inner.name.text, point)
      }
    }

    fields = count_fields(item)
    point = Point { written: point.written + fields, swapped: point.swapped + fields }
  }
}

fn FieldIndex.add_uses(edit self, expression: Expression, point: Point) {
  for use in paths.uses_in(expression) { @uses.get_or_insert(use, []).push(point) }
}

fn count_fields(item: Item) -> Int {
  match item {
    :field(_) => 1
    :spare(_) => 0
    :choice(choice) => choice.then.sum(count_fields) + choice.otherwise.sum(count_fields)
    :group(group) => group.body.sum(count_fields)
  }
}

// Words the problem with a use whose field may not have been read.
pub fn FieldIndex.explain_unread(self, use: Name) -> Text {
  places = @places.get(use.text) else return "no field is named '{use.text}'"
  nearest = places.last_where(place => place.line <= use.line)
    else return "'{use.text}' isn't read until line {places[0].line}"
  points = @uses.get(use) else panic("the use is in the layout that was indexed")
  inside = if nearest.group is some(group) { ", inside the group '{group}'" } else { "" }

  // If several branches read the name, the one where it may be missing needn't be the nearest.
  doubtful = places.last_where(
    place => place.may_be_missing
      and place.group == nearest.group
      and points.any(point => place.leads_to(point))
  )
  hint = match doubtful {
    some(place) => "{place.line}{inside}, where it may be missing"
    none => "{nearest.line}{inside}"
  }

  "'{use.text}' isn't read on every path to here (see line {hint})"
}
