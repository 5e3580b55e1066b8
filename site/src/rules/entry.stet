// The entries that an outline is made of: tables, the items at their ends, and empty slots.
import json { Json }
import ./census { entries_in, is_listing_of, times_listed, times_used }
import ./fraction { Fraction, ratio }
import ./name { Name }

pub const max_weight = 100_000
pub const max_copies = 9_999
pub const max_draws = 20

pub type Hundredths = Decimal(2)
pub type Weight = Hundredths where 0 <= it.units <= max_weight * 100, "must be from 0 to 100,000"
pub type Copies = Int where 1 <= it <= max_copies, "must be from 1 to 9,999"
pub type Draws = Int where 1 <= it <= max_draws, "must be from 1 to 20"

// Every number of copies from `least` to `most` is equally likely.
pub data Quantity { least: Copies = 1, most: Copies = 1 } where least <= most

// Moving one end of a range past the other takes the other along.
pub fn Quantity.with_least(self, least: Copies) -> Quantity {
  Quantity { least, most: max(least, @most) }
}

pub fn Quantity.with_most(self, most: Copies) -> Quantity {
  Quantity { least: min(@least, most), most }
}

// Each of a table's draws is a fresh weighted pick, so a child can come up more than once.
pub type Rule = pick_one | give_all | draw(Draws)

pub fn Rule.label(self) -> Text {
  match self {
    :pick_one => "pick one"
    :give_all => "give all"
    :draw(draws) => "draw {draws}"
  }
}

pub type Content = item(Quantity) | nothing | branch(rule: Rule, children: List<Entry>)

// `weight` is kept under a table that gives everything, where it has no effect.
pub data Entry { key id: Int, name: Name, weight: Weight, content: Content }

pub Quantity is Json
pub Rule is Json
pub Content is Json
pub Entry is Json

pub fn Entry.is_table(self) -> Bool { @content is :branch(_, _) }

pub fn Entry.is_item(self) -> Bool { @content is :item(_) }

// Whether the weights of this entry's children matter.
pub fn Entry.is_weighted(self) -> Bool { @content is :branch(:pick_one | :draw(_), _) }

pub fn Entry.draws(self) -> Int {
  if @content is :branch(:draw(count), _) { count } else { 1 }
}

pub fn Entry.children(self) -> [Entry] {
  if @content is :branch(_, children) { children } else { [] }
}

// The chance that one pick from this table gives `child`, which is 1 if it gives everything.
pub fn Entry.share_of(self, child: Entry) -> Fraction {
  if not @is_weighted() { return ratio(1, 1) }
  total = @children().sum(sibling => sibling.weight.units)
  if total == 0 { ratio(0, 1) } else { ratio(child.weight.units, total) }
}

// This entry and all that it holds, from the top of the outline down.
pub fn Entry.all(self) -> List<Entry> {
  claim identical(result, entries_in(self))

  var entries: List<Entry> = [self]
  for at, child in @children() {
    invariant identical(entries, [self] + @children()[..at].flat_map(it => entries_in(it)))

    entries.append(child.all())
  }

  entries
}

// The entries from this one down to the one with that id. It's empty if there's no such entry.
pub fn Entry.path_to(self, id: Int) -> List<Entry> {
  if @id == id { return [self] }
  for child in @children() {
    below = child.path_to(id)
    if not below.is_empty() { return [self] + below }
  }

  []
}

// Whether this entry has that id, or anything inside it does.
pub fn Entry.holds(self, id: Int) -> Bool {
  claim result == (times_used(self, id) > 0)

  @id == id or @children().any(child => child.holds(id))
}

// The names on the way down to an entry, as in "Main prize › Legendary".
pub fn Entry.address_of(self, id: Int) -> Text {
  path = @path_to(id)
  if path.size <= 1 { @name.shown } else { path[1..].map(step => step.name.shown).join(" › ") }
}

pub fn Entry.find(self, id: Int) -> Entry? {
  claim if result is some(found) {
    every item: Text { times_listed(found, item) <= times_listed(self, item) }
  }

  if @id == id { return self }
  (try @children().first_where(child => child.holds(id))).find(id)
}

pub fn Entry.parent_of(self, id: Int) -> Entry? {
  child = try @children().first_where(it => it.holds(id))
  if child.id == id { self } else { child.parent_of(id) }
}

// Each item once, spelled as it is where it's first listed.
pub fn Entry.item_names(self) -> List<Name> {
  claim result.all_distinct(name => name.key())
  claim every item: Text {
    result.any(name => name.key() == item) == (times_listed(self, item) > 0)
  }

  var names = Map<Text, Name>()
  entries = @all()
  prove every item: Text {
    entries.count(it => is_listing_of(it, item)) == times_listed(self, item)
  } by {
    census.count_listings(self, item)
  }

  for at, entry in entries {
    invariant every item, name in names { name.key() == item }
    invariant every item: Text {
      names.has(item) == (entries[..at].count(it => is_listing_of(it, item)) > 0)
    }

    if entry.is_item() and not names.has(entry.name.key()) { names[entry.name.key()] = entry.name }
  }

  names.values()
}

// The entries that list this item.
pub fn Entry.listings(self, item: Str) -> List<Entry> {
  claim result.size == times_listed(self, item)

  if @is_item() and @name.key() == item { return [self] }
  @children().flat_map(child => child.listings(item))
}

// Returns `stem`, with a number after it if an entry already has that name.
pub fn Entry.unused_name(self, stem: Str) -> Text {
  taken = @all().map(entry => entry.name.key())
  var name: Text = stem, number = 1
  while taken.has(Name(name).key()) {
    number += 1
    name = "{stem} {number}"
  }

  name
}
