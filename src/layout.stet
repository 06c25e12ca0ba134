// A layout that has passed every check. Only this module can make one.
import ./names
import ./parser
import ./paths
import ./syntax { Item, Name }
import ./tokens { Problem }

pub type Layout { pub readonly items: List<Item> }
  claim every use: Name { not paths.may_be_unread(@items, use) }

// The problems are in the order of their lines.
pub data Rejected { problems: List<Problem> }

pub fn load(source: [u8]) -> Layout {
  items = parser.parse(source) catch problem { fail Rejected { problems: [problem] } }
  if items.is_empty() {
    fail Rejected { problems: [Problem { line: 1, message: "the layout is empty" }] }
  }

  problems = unread_problems(items) + names.find_clashes(items)
  if not problems.is_empty() {
    fail Rejected { problems: problems.sorted_by(problem => problem.line) }
  }

  Layout { items }
}

fn unread_problems(items: [Item]) -> List<Problem> {
  claim result.is_empty() == every use: Name { not paths.may_be_unread(items, use) }

  // Every offending line is named, and no other.
  claim every use: Name {
    if paths.may_be_unread(items, use) {
      any problem in result { problem.line == use.line }
    }
  }

  claim every problem in result {
    any use: Name { paths.may_be_unread(items, use) and use.line == problem.line }
  }

  index = names.FieldIndex.of(items)
  paths.summarize(items).unread_uses
    .map(use => Problem { line: use.line, message: index.explain_unread(use) })
}
