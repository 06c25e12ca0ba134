// Finds the uses of fields that aren't read on every path to them. Every branch counts as possible,
// whatever its condition says, any group may have no rounds, and any field that has a missing value
// may hold it, and so not be read.
import ./evaluate { mentions }
import ./syntax { Expression, Item, Name }

// Whether every path through the items reads a field of this name.
pub spec fn always_reads(items: [Item], name: Str) -> Bool {
  any item in items { item_always_reads(item, name) }
}

pub spec fn item_always_reads(item: Item, name: Str) -> Bool {
  match item {
    :field(field) => field.name.text == name and field.missing is none
    :spare(_) | :group(_) => false
    :choice(choice) => always_reads(choice.then, name) and always_reads(choice.otherwise, name)
  }
}

// Whether some path through the items gets to this use of a name without having read its field.
pub spec fn may_be_unread(items: [Item], use: Name) -> Bool {
  any at in 0..items.size {
    item_needs(items[at], use) and not always_reads(items[..at], use.text)
  }
}

// Whether the item has this use, and relies on its field being read before the item starts.
pub spec fn item_needs(item: Item, use: Name) -> Bool {
  match item {
    :field(_) | :spare(_) => false
    :choice(choice) => mentions(choice.condition, use)
      or may_be_unread(choice.then, use)
      or may_be_unread(choice.otherwise, use)
    :group(group) => mentions(group.length, use) or may_be_unread(group.body, use)
  }
}

// What the rest of a layout has to know about a part of it.
pub data Summary { always_read: Set<Text> = Set(), unread_uses: Set<Name> = Set() }

pub fn summarize(items: [Item]) -> Summary {
  claim every name: Text { result.always_read.has(name) == always_reads(items, name) }
  claim every use: Name { result.unread_uses.has(use) == may_be_unread(items, use) }

  var summary = Summary {}
  for at, item in items {
    invariant every name: Text {
      summary.always_read.has(name) == always_reads(items[..at], name)
    }

    invariant every use: Name {
      summary.unread_uses.has(use) == may_be_unread(items[..at], use)
    }

    next = summarize_item(item)
    summary.unread_uses.add_all(
      next.unread_uses.filter(use => not summary.always_read.has(use.text))
    )
    summary.always_read.add_all(next.always_read)
  }

  summary
}

fn summarize_item(item: Item) -> Summary {
  claim every name: Text {
    result.always_read.has(name) == item_always_reads(item, name)
  }

  claim every use: Name { result.unread_uses.has(use) == item_needs(item, use) }

  match item {
    :field(field) if field.missing is none => Summary { always_read: Set.of([field.name.text]) }
    :field(_) | :spare(_) => Summary {}
    :choice(choice) => {
      then = summarize(choice.then)
      otherwise = summarize(choice.otherwise)
      Summary {
        always_read: then.always_read.intersection(otherwise.always_read),
        unread_uses: uses_in(choice.condition).union(then.unread_uses).union(otherwise.unread_uses),
      }
    }
    :group(group) => Summary {
      unread_uses: uses_in(group.length).union(summarize(group.body).unread_uses),
    }
  }
}

pub fn uses_in(expression: Expression) -> Set<Name> {
  claim every use: Name { result.has(use) == mentions(expression, use) }

  match expression {
    :constant(_) => Set()
    :field(name) => Set.of([name])
    :operation(_, left, right) => uses_in(left).union(uses_in(right))
  }
}
