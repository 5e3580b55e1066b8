// Opens chests by rolling dice. Nothing here feeds the exact odds, and nothing here reads them.
import random { Rng }
import ./entry { Entry, Name }
import ./fraction { Fraction, ratio }

pub data Prize { name: Name, copies: Int }

// What one chest held, by each item's key.
pub type Haul = Map<Text, Prize>

pub fn open_chest(chest: Entry, edit dice: Rng) -> Haul {
  var haul = Haul()
  give(chest, edit dice, edit haul)
  haul
}

fn give(entry: Entry, edit dice: Rng, edit haul: Haul) {
  match entry.content {
    :nothing => {}
    :item(quantity) => {
      edit prize = haul.get_or_insert(entry.name.key, Prize { name: entry.name, copies: 0 })
      prize.copies += dice.between(quantity.least, quantity.most)
    }
    :branch(:give_all, children) => for child in children { give(child, edit dice, edit haul) }
    :branch(_, children) => {
      total = children.sum(child => child.weight.units)
      if total == 0 { return }
      for _ in 0..entry.draws() {
        give(children[winner(children, dice.below(total))], edit dice, edit haul)
      }
    }
  }
}

// Each child holds as many tickets as its weight. Returns the position of the one with this ticket.
fn winner(children: [Entry], ticket: Int) -> Int {
  require ticket >= 0
  claim 0 <= result < children.size and children[result].weight.units > 0

  var passed = 0
  for at, child in children {
    passed += child.weight.units
    if ticket < passed { return at }
  }

  panic("a ticket is below the total weight")
}

// How many chests had an item, and how many copies they had between them.
pub data Seen { chests: Int = 0, copies: Int = 0 }

pub type Record { pub readonly opened: Int = 0, seen: Map<Text, Seen> = Map() }

pub fn Record.new() -> Record { Record {} }

pub fn Record.add(edit self, haul: Haul) {
  @opened += 1
  for item, prize in haul {
    edit seen = @seen.get_or_insert(item, Seen {})
    seen.chests += 1
    seen.copies += prize.copies
  }
}

// The part of the chests that had at least one copy.
pub fn Record.rate(self, item: Str) -> Fraction {
  ratio(@seen.get(item)?.chests else 0, max(@opened, 1))
}

pub fn Record.average(self, item: Str) -> Fraction {
  ratio(@seen.get(item)?.copies else 0, max(@opened, 1))
}
