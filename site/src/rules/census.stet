// What an outline holds, for the proofs. None of this runs.
import ./entry { Entry }

pub spec fn entries_in(entry: Entry) -> [Entry] {
  :branch(_, children) = entry.content else return [entry]
  [entry] + children.flat_map(child => entries_in(child))
}

// Whether this entry is the item with that key. A table of the same name isn't.
pub spec fn is_listing_of(entry: Entry, item: Str) -> Bool {
  entry.content is :item(_) and entry.name.key() == item
}

pub spec fn times_listed(entry: Entry, item: Str) -> Int {
  claim result >= 0

  :branch(_, children) = entry.content else return Int(is_listing_of(entry, item))
  children.sum(child => times_listed(child, item))
}

// How many entries have this id, among `entry` and all that it holds.
pub spec fn times_used(entry: Entry, id: Int) -> Int {
  claim result >= Int(entry.id == id)

  :branch(_, children) = entry.content else return Int(entry.id == id)
  Int(entry.id == id) + children.sum(child => times_used(child, id))
}

pub spec fn has_distinct_ids(entry: Entry) -> Bool {
  every id: Int { times_used(entry, id) <= 1 }
}

pub spec fn entry_with(entry: Entry, id: Int) -> Entry? {
  claim (result is none) == (times_used(entry, id) == 0)

  if entry.id == id { return entry }
  :branch(_, children) = entry.content else return none
  entry_with(children[try children.find_where(child => times_used(child, id) > 0)], id)
}

// How many items and empty slots have this id.
pub spec fn times_used_by_ends(entry: Entry, id: Int) -> Int {
  claim 0 <= result <= times_used(entry, id)

  :branch(_, children) = entry.content else return Int(entry.id == id)
  children.sum(child => times_used_by_ends(child, id))
}

// Whether two entries are the same, apart from what they hold if they're tables.
pub spec fn are_alike(a: Entry, b: Entry) -> Bool {
  if a.id != b.id or a.name != b.name or a.weight != b.weight { return false }
  if a.content is :branch(rule, _) and b.content is :branch(other, _) {
    rule == other
  } else {
    a.content == b.content
  }
}

// How many entries like `wanted` are directly inside a table whose id is `home`.
pub spec fn times_inside(entry: Entry, home: Int, wanted: Entry) -> Int {
  claim result >= 0

  :branch(_, children) = entry.content else return 0
  here = if entry.id == home { children.count(child => are_alike(child, wanted)) } else { 0 }
  here + children.sum(child => times_inside(child, home, wanted))
}

// How many entries are like `wanted`, wherever they are.
pub spec fn times_anywhere(entry: Entry, wanted: Entry) -> Int {
  :branch(_, children) = entry.content else return Int(are_alike(entry, wanted))
  Int(are_alike(entry, wanted)) + children.sum(child => times_anywhere(child, wanted))
}

// How many entries are more than that many levels below `entry`.
pub spec fn entries_beyond(entry: Entry, levels: Int) -> Int {
  claim result >= Int(levels < 0)

  :branch(_, children) = entry.content else return Int(levels < 0)
  Int(levels < 0) + children.sum(child => entries_beyond(child, levels - 1))
}

// Counts each entry once for every draw that could reach it.
pub spec fn times_reached(entry: Entry) -> Int {
  :branch(rule, children) = entry.content else return 1
  once = children.sum(child => times_reached(child))
  if rule is :draw(draws) { 1 + draws * once } else { 1 + once }
}

pub proof fn count_uses(entry: Entry, id: Int) {
  claim entries_in(entry).count(it => it.id == id) == times_used(entry, id)

  :branch(_, children) = entry.content else return
  prove every child in children {
    entries_in(child).count(it => it.id == id) == times_used(child, id)
  } by {
    count_uses(child, id)
  }

  count_by_child(children, it => it.id == id, child => times_used(child, id))
}

pub proof fn count_listings(entry: Entry, item: Str) {
  claim entries_in(entry).count(it => is_listing_of(it, item)) == times_listed(entry, item)

  :branch(_, children) = entry.content else return
  prove every child in children {
    entries_in(child).count(it => is_listing_of(it, item)) == times_listed(child, item)
  } by {
    count_listings(child, item)
  }

  count_by_child(children, it => is_listing_of(it, item), child => times_listed(child, item))
}

proof fn count_by_child(children: [Entry], test: fn(Entry) -> Bool, count: fn(Entry) -> Int) {
  require every child in children { entries_in(child).count(test) == count(child) }
  claim children.flat_map(child => entries_in(child)).count(test) == children.sum(count)

  if children.size > 0 { count_by_child(children[..children.size - 1], test, count) }
}
