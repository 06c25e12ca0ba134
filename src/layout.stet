// A layout that has passed every check. Only this module can make one.
import ./hints { Hints }
import ./names
import ./parser
import ./paths
import ./syntax { Item, Name }
import ./tokens { Problem }

pub type Layout { pub readonly items: List<Item> }
  claim every use: Name { not paths.may_be_unread(@items, use) }

// The problems are in the order of their lines.
pub data Rejected { problems: List<Problem> }

pub fn load(source: [u8]) -> Layout {
  claim if succeeds { parser.parse(source) returns items and result.items == items }
  claim if succeeds {
    not result.items.is_empty() and names.find_clashes(result.items).is_empty()
  }

  // Every line that uses a field which some path hasn't read is named.
  claim if parser.parse(source) returns items and fails rejected {
    every use: Name {
      if paths.may_be_unread(items, use) {
        any problem in rejected.problems { problem.line == use.line }
      }
    }
  }

  // A layout that parses is only rejected for such lines, for names that clash, or if it's empty.
  claim if parser.parse(source) returns items and not items.is_empty() and fails rejected {
    not rejected.problems.is_empty() and every problem in rejected.problems {
      has_unread_use(items, problem.line) or names.find_clashes(items).has(problem)
    }
  }

  items = parser.parse(source) catch problem { fail Rejected { problems: [problem] } }
  if items.is_empty() {
    fail Rejected { problems: [Problem { line: 1, message: "the layout is empty" }] }
  }

  problems = unread_problems(items) + names.find_clashes(items)
  if not problems.is_empty() {
    fail Rejected { problems: problems.sorted_by(problem => problem.line) }
  }

  Layout { items }
}

spec fn has_unread_use(items: [Item], line: Int) -> Bool {
  any use: Name { paths.may_be_unread(items, use) and use.line == line }
}

fn unread_problems(items: [Item]) -> List<Problem> {
  claim result.is_empty() == every use: Name { not paths.may_be_unread(items, use) }

  // Every offending line is named, and no other.
  claim every use: Name {
    if paths.may_be_unread(items, use) {
      any problem in result { problem.line == use.line }
    }
  }

  claim every problem in result { has_unread_use(items, problem.line) }

  uses = paths.summarize(items).unread_uses
  if uses.is_empty() { return [] }

  found = Hints.of(items, uses)
  uses.map(use => Problem { line: use.line, message: found.explain(use) })
}
