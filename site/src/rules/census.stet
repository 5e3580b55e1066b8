// What an outline holds, for the proofs. None of this runs.
import ./entry { Entry }

pub spec fn entries_in(entry: Entry) -> [Entry] {
  :branch(_, children) = entry.content else return [entry]
  [entry] + children.flat_map(child => entries_in(child))
}

// Whether this entry is the item with that key. A table of the same name isn't.
pub spec fn is_listing_of(entry: Entry, item: Str) -> Bool {
  entry.content is :item(_) and entry.name.key == item
}

pub spec fn times_listed(entry: Entry, item: Str) -> Int {
  :branch(_, children) = entry.content else return Int(is_listing_of(entry, item))
  children.sum(child => times_listed(child, item))
}

pub proof fn count_listings(entry: Entry, item: Str) {
  claim entries_in(entry).count(it => is_listing_of(it, item)) == times_listed(entry, item)

  :branch(_, children) = entry.content else return
  prove every child in children {
    entries_in(child).count(it => is_listing_of(it, item)) == times_listed(child, item)
  } by {
    count_listings(child, item)
  }

  count_by_child(children, it => is_listing_of(it, item), child => times_listed(child, item))
}

proof fn count_by_child(children: [Entry], test: fn(Entry) -> Bool, count: fn(Entry) -> Int) {
  require every child in children { entries_in(child).count(test) == count(child) }
  claim children.flat_map(child => entries_in(child)).count(test) == children.sum(count)

  if children.size > 0 { count_by_child(children[..children.size - 1], test, count) }
}
