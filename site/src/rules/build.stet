// A short way to write an outline in the source, for the examples and the tests.
import ./entry { Copies, Entry, Name, Quantity, Rule, Weight }

pub fn item(name: Str, weight: Weight = 1, copies: Copies = 1, up_to: Copies = 1) -> Entry {
  quantity = Quantity { least: copies, most: max(copies, up_to) }
  Entry { id: 0, name: Name(name), weight, content: :item(quantity) }
}

pub fn nothing(weight: Weight = 1) -> Entry {
  Entry { id: 0, name: Name("Nothing"), weight, content: :nothing }
}

pub fn branch(name: Str, weight: Weight, rule: Rule, take children: List<Entry>) -> Entry {
  Entry { id: 0, name: Name(name), weight, content: :branch(rule, children) }
}

// Gives the entries ids that count up from `first`, from the top down.
pub fn numbered(take entry: Entry, first: Int = 0) -> Entry {
  var next = first
  number(edit entry, edit next)
  entry
}

fn number(edit entry: Entry, edit next: Int) {
  entry.id = next
  next += 1
  :branch(_, children) = edit entry.content else return
  for edit child in children { number(edit child, edit next) }
}
