// Works out one item's odds in one chest, exactly and with no sampling.
import big { Nat }
import ./entry { Entry, Quantity }
import ./fraction { Fraction, cancel, nat }

// Out of `chests` equally likely chests, `misses` have no copy of the item, and the others have
// `copies` between them. The chance comes from the misses alone, and the average from the copies.
pub type Odds { pub readonly chests: Nat, pub readonly misses: Nat, pub readonly copies: Nat }

// The odds of the item with this key, each time that `entry` is reached.
pub fn odds_of(entry: Entry, item: Str) -> Odds {
  match entry.content {
    :item(quantity) if entry.name.key == item => certain(quantity)
    :item(_) | :nothing => impossible()
    :branch(:give_all, children) => all_of(children, item).reduced()
    :branch(:pick_one, children) => one_of(children, item).reduced()
    :branch(:draw(draws), children) => repeated(one_of(children, item).reduced(), draws)
  }
}

// The chance of at least one copy.
pub fn Odds.chance(self) -> Fraction {
  hits = @chests.checked_sub(@misses) else panic("every miss is a chest")
  Fraction(hits, @chests)
}

// The average number of copies, counting the chests that have none.
pub fn Odds.average(self) -> Fraction { Fraction(@copies, @chests) }

// The average number of copies in the chests that have any.
pub fn Odds.average_when_found(self) -> Fraction? {
  hits = try @chests.checked_sub(@misses)
  if hits.is_zero() { none } else { Fraction(@copies, hits) }
}

fn impossible() -> Odds { Odds { chests: nat(1), misses: nat(1), copies: nat(0) } }

// A chest with the fewest copies and one with the most have the same average as the whole range.
fn certain(quantity: Quantity) -> Odds {
  Odds { chests: nat(2), misses: nat(0), copies: nat(quantity.least + quantity.most) }
}

fn all_of(children: [Entry], item: Str) -> Odds {
  var odds = impossible()
  for child in children { odds = both(odds, odds_of(child, item)) }
  odds
}

fn one_of(children: [Entry], item: Str) -> Odds {
  var odds = impossible(), total = 0
  for child in children {
    odds = either(odds, total, odds_of(child, item), child.weight.units)
    total += child.weight.units
  }

  odds
}

fn repeated(once: Odds, draws: Size) -> Odds {
  var odds = impossible()
  for _ in 0..draws { odds = both(odds, once) }
  odds
}

// Two independent rewards, given together. The item is missed only if both of them miss it.
fn both(a: Odds, b: Odds) -> Odds {
  Odds {
    chests: a.chests.mul(b.chests),
    misses: a.misses.mul(b.misses),
    copies: a.copies.mul(b.chests).add(b.copies.mul(a.chests)),
  }
}

// One reward or the other, by weight. With no weight at all, nothing is given.
fn either(a: Odds, a_weight: Int, b: Odds, b_weight: Int) -> Odds {
  if a_weight == 0 and b_weight == 0 { return impossible() }
  a_times = b.chests.mul(nat(a_weight))
  b_times = a.chests.mul(nat(b_weight))
  Odds {
    chests: a.chests.mul(a_times).add(b.chests.mul(b_times)),
    misses: a.misses.mul(a_times).add(b.misses.mul(b_times)),
    copies: a.copies.mul(a_times).add(b.copies.mul(b_times)),
  }
}

fn Odds.reduced(self) -> Odds {
  factor = @chests.gcd(@misses).gcd(@copies)
  Odds {
    chests: cancel(@chests, factor),
    misses: cancel(@misses, factor),
    copies: cancel(@copies, factor),
  }
}
