// Opens chests by rolling dice. Nothing here feeds the exact odds, and nothing here reads them.
import random { Rng }
import ./entry { Entry }
import ./fraction { Fraction, ratio }
import ./name { Name }
import ./outcomes { total_weight }

// A copy that `is_added` came from a guarantee.
pub data Prize { name: Name, copies: Int, is_added: Bool = false }

// What one chest held, by each item's key.
pub type Haul = Map<Text, Prize>

pub fn open_chest(chest: Entry, edit dice: Rng) -> Haul {
  var haul = Haul()
  give(chest, edit dice, edit haul)
  haul
}

fn give(entry: Entry, edit dice: Rng, edit haul: Haul) {
  match entry.content {
    :nothing => {}
    :item(quantity) => {
      edit prize = haul.get_or_insert(entry.name.key(), Prize { name: entry.name, copies: 0 })
      prize.copies += dice.between(quantity.least, quantity.most)
    }
    :branch(:give_all, children) => for child in children { give(child, edit dice, edit haul) }
    :branch(_, children) => for _ in 0..entry.draws() {
      at = pick(children, edit dice) else return
      give(children[at], edit dice, edit haul)
    }
  }
}

// Rolls for one of all the children's tickets, and returns the position of its holder.
fn pick(children: [Entry], edit dice: Rng) -> Int? {
  claim (result is none) == every child in children { child.weight.units == 0 }
  claim if result is some(at) { 0 <= at < children.size and children[at].weight.units > 0 }
  claim before winner(_, ticket) { last Rng.below(n: total_weight(children)) returned ticket }

  total = children.sum(child => child.weight.units)
  if total == 0 { none } else { winner(children, dice.below(total)) }
}

fn winner(children: [Entry], ticket: Int) -> Int {
  proved require 0 <= ticket < total_weight(children)
  claim 0 <= result < children.size and children[result].weight.units > 0
  claim every at in 0..children.size { (result == at) == holds_ticket(children, at, ticket) }

  var passed = 0
  for at, child in children {
    passed += child.weight.units
    if ticket < passed { return at }
  }

  panic("a ticket is below the total weight")
}

// The tickets are numbered from 0, and handed out in the children's order.
spec fn holds_ticket(children: [Entry], at: Int, ticket: Int) -> Bool {
  0 <= at < children.size
    and total_weight(children[..at]) <= ticket < total_weight(children[..at + 1])
}

// Of all the tickets that can be rolled, each child wins exactly as many as its weight.
pub proof fn wins_by_weight(children: [Entry], at: Int) {
  spec tickets = range_list(0, total_weight(children))

  require 0 <= at < children.size

  claim tickets.count(ticket => holds_ticket(children, at, ticket)) == children[at].weight.units

  spec from = total_weight(children[..at])
  spec to = total_weight(children[..at + 1])
  count_of_span(total_weight(children), from, to)
}

proof fn count_of_span(total: Int, from: Int, to: Int) {
  require total >= 0, 0 <= from <= to
  claim range_list(0, total).count(ticket => from <= ticket < to)
    == min(total, to) - min(total, from)

  if total > 0 { count_of_span(total - 1, from, to) }
}

// How many chests had an item, and how many copies they had between them. `latest` is the number of
// the last of those chests, and `longest_gap` is the longest dry run that one of them ended.
pub data Seen { chests: Int = 0, copies: Int = 0, latest: Int = 0, longest_gap: Int = 0 }

pub type Record { pub readonly opened: Int = 0, seen: Map<Text, Seen> = Map() }
  claim @opened >= 0
  claim every _, seen in @seen { 0 <= seen.longest_gap <= seen.latest <= @opened }

pub fn Record.new() -> Record {
  claim result.opened == 0

  Record {}
}

pub fn Record.add(edit self, haul: Haul) {
  claim @opened == old @opened + 1

  // Each chest counts for every item, including one that has never been seen.
  claim every item: Text {
    @dry_run(item) == if haul.has(item) { 0 } else { (old self).dry_run(item) + 1 }
  }

  claim every item: Text {
    @longest_dry_run(item) == max((old self).longest_dry_run(item), @dry_run(item))
  }

  @opened += 1
  for item, prize in haul {
    invariant every other: Text {
      if haul.has(other) and not _rest.has(other) {
        @seen.get(other)?.latest == @opened
          and @seen.get(other)?.longest_gap == (old self).longest_dry_run(other)
      } else {
        @seen.get(other) == (old @seen).get(other)
      }
    }

    edit seen = @seen.get_or_insert(item, Seen {})
    seen.chests += 1
    seen.copies += prize.copies
    seen.longest_gap = max(seen.longest_gap, @opened - 1 - seen.latest)
    seen.latest = @opened
  }
}

// How many chests in a row, up to and including the latest, have held no copy.
pub fn Record.dry_run(self, item: Str) -> Int { @opened - (@seen.get(item)?.latest else 0) }

// The present dry run counts too.
pub fn Record.longest_dry_run(self, item: Str) -> Int {
  claim 0 <= @dry_run(item) <= result <= @opened

  max(@seen.get(item)?.longest_gap else 0, @dry_run(item))
}

// The part of the chests that had at least one copy.
pub fn Record.rate(self, item: Str) -> Fraction {
  ratio(@seen.get(item)?.chests else 0, max(@opened, 1))
}

pub fn Record.average(self, item: Str) -> Fraction {
  ratio(@seen.get(item)?.copies else 0, max(@opened, 1))
}
