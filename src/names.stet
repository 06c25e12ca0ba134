// Checks that each name in a layout means one thing.
import ./syntax { Item, Name }
import ./tokens { Problem }

// Finds each field or group whose name may already be taken on a path to it. Besides keeping the
// readings apart, this stops a field that's read in one branch from hiding an earlier one.
pub fn find_clashes(items: [Item]) -> List<Problem> {
  var search = ClashSearch {}
  _ = search.visit_block(items)
  take search.problems
}

// `taken` has the line of each name that some path has declared so far.
type ClashSearch { taken: Map<Text, Int> = Map(), problems: List<Problem> = [] }

// Returns the names that the items may declare, and leaves `taken` as it was.
fn ClashSearch.visit_block(edit self, items: [Item]) -> List<Name> {
  var declared = List<Name>()
  for item in items {
    for name in @visit_item(item) {
      if @taken.has(name.text) { continue }
      @taken[name.text] = name.line
      declared.push(name)
    }
  }

  for name in declared { _ = @taken.swap_remove(name.text) }
  declared
}

fn ClashSearch.visit_item(edit self, item: Item) -> List<Name> {
  match item {
    :field(field) => {
      @check_is_free(field.name)
      [field.name]
    }
    :spare(_) => []
    :choice(choice) => @visit_block(choice.then) + @visit_block(choice.otherwise)
    :group(group) => {
      @check_is_free(group.name)
      _ = @visit_block(group.body)  // The names inside a group are free again after it.
      [group.name]
    }
  }
}

fn ClashSearch.check_is_free(edit self, name: Name) {
  if @taken.get(name.text) is some(line) {
    @problems.push(Problem {
      line: name.line,
      message: "the name '{name.text}' is already taken on line {line}",
    })
  }
}
