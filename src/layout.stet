// A layout that has passed every check. Only this module can make one.
import ./parser
import ./syntax { Item }
import ./tokens { Problem }

pub type Layout { pub readonly items: List<Item> }

// The problems are in the order of their lines.
pub data Rejected { problems: List<Problem> }

pub fn load(source: [u8]) -> Layout {
  items = parser.parse(source) catch problem { fail Rejected { problems: [problem] } }
  if items.is_empty() {
    fail Rejected { problems: [Problem { line: 1, message: "the layout is empty" }] }
  }

  Layout { items }
}
