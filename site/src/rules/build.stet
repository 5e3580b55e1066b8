// A short way to write an outline in the source, for the examples and the tests.
import ./census { times_used }
import ./entry { Copies, Entry, Quantity, Rule, Weight }
import ./name { Name }

pub fn item(name: Str, weight: Weight = 1, copies: Copies = 1, up_to: Copies = 1) -> Entry {
  quantity = Quantity { least: copies, most: max(copies, up_to) }
  Entry { id: 0, name: Name(name), weight, content: :item(quantity) }
}

pub fn nothing(weight: Weight = 1) -> Entry {
  Entry { id: 0, name: Name("Nothing"), weight, content: :nothing }
}

pub fn branch(name: Str, weight: Weight, rule: Rule, take children: List<Entry>) -> Entry {
  Entry { id: 0, name: Name(name), weight, content: :branch(rule, children) }
}

// Gives the entries ids that count up from `first`, from the top down.
pub fn numbered(take entry: Entry, first: Int = 0) -> Entry {
  claim every id: Int { times_used(result, id) <= Int(id >= first) }

  var next = first
  number(edit entry, edit next)
  entry
}

fn number(edit entry: Entry, edit next: Int) {
  claim next > old next
  claim every id: Int { times_used(entry, id) == Int(old next <= id < next) }

  entry.id = next
  next += 1
  :branch(_, children) = edit entry.content else return
  number_each(edit children, edit next)
}

fn number_each(edit children: List<Entry>, edit next: Int) {
  claim next >= old next
  claim every id: Int {
    children.sum(child => times_used(child, id)) == Int(old next <= id < next)
  }

  for at in 0..children.size { number(edit children[at], edit next) }
}
