// Works out one item's odds in one chest, exactly and with no sampling.
import big { Nat }
import ./entry { Entry, Quantity }
import ./fraction { Fraction, cancel, nat }
import ./outcomes { are_counts, hits_in, misses_in, mixed, outcomes_of, paired }
import ./proportions { Proportion, in_proportion, weighted_mean }

// `chance` is of at least one copy, and `average` counts the chests that have none too.
pub data Odds { chance: Fraction, average: Fraction }

// The odds of the item with this key, each time that `entry` is reached.
pub fn odds_of(entry: Entry, item: Str) -> Odds {
  spec all = outcomes_of(entry, item)
  claim all.size > 0
  claim result.chance.equals(hits_in(all), all.size)
  claim result.average.equals(all.sum(), all.size)

  // However many branches list the item, its chance is never above 100%, or above its average.
  claim result.chance.top.value() <= result.chance.bottom.value()
  claim result.chance.is_at_most(result.average)

  tally = tally_of(entry, item)
  hits = tally.chests.checked_sub(tally.misses) else panic("every miss is a chest")
  proof outcomes.each_hit_has_a_copy(all)
  Odds { chance: Fraction(hits, tally.chests), average: Fraction(tally.copies, tally.chests) }
}

// The average number of copies in the chests that have any.
pub fn Odds.average_when_found(self) -> Fraction? {
  if @chance.is_zero() { none } else { @average.times(Fraction(@chance.bottom, @chance.top)) }
}

spec data Counted { all: List<Int> }

// Out of `chests` equally likely chests, `misses` have no copy of the item, and the others have
// `copies` between them. `counted` is the far longer list of outcomes that these numbers stand for,
// which only the proofs see.
type Tally { chests: Nat, misses: Nat, copies: Nat, counted: ProofOnly<Counted> }
  claim @chests.value() > 0 and @counted.all.size > 0 and are_counts(@counted.all)
  claim in_proportion(@misses.value(), @chests.value(), misses_in(@counted.all), @counted.all.size)
  claim in_proportion(@copies.value(), @chests.value(), @counted.all.sum(), @counted.all.size)

spec fn Tally.miss_rate(self) -> Proportion { @rate(@misses.value(), misses_in(@counted.all)) }

spec fn Tally.copy_rate(self) -> Proportion { @rate(@copies.value(), @counted.all.sum()) }

spec fn Tally.rate(self, part: Int, count: Int) -> Proportion {
  Proportion { part, whole: @chests.value(), count, size: @counted.all.size }
}

fn tally_of(entry: Entry, item: Str) -> Tally {
  claim result.counted.all == outcomes_of(entry, item)

  match entry.content {
    :item(quantity) if entry.name.key() == item => certain(quantity)
    :item(_) | :nothing => impossible()
    :branch(:give_all, children) => all_of(children, item).reduced()
    :branch(:pick_one, children) => one_of(children, item).reduced()
    :branch(:draw(draws), children) => repeated(one_of(children, item).reduced(), draws)
  }
}

fn all_of(children: [Entry], item: Str) -> Tally {
  claim result.counted.all == outcomes.when_all_given(children, children.size, item)

  var tally = impossible()
  for child in children { tally = both(tally, tally_of(child, item)) }

  tally
}

fn one_of(children: [Entry], item: Str) -> Tally {
  claim result.counted.all == outcomes.when_one_picked(children, children.size, item)

  var tally = impossible(), total = 0
  for at, child in children {
    invariant total == outcomes.total_weight(children[..at])

    tally = either(tally, total, tally_of(child, item), child.weight.units)
    total += child.weight.units
  }

  tally
}

fn repeated(once: Tally, draws: Size) -> Tally {
  claim result.counted.all == outcomes.when_drawn(once.counted.all, draws)

  var tally = impossible()
  for done in 0..draws {
    invariant tally.counted.all == outcomes.when_drawn(once.counted.all, done)

    tally = both(tally, once)
  }

  tally
}

fn impossible() -> Tally {
  claim result.counted.all == [0]

  Tally {
    chests: nat(1),
    misses: nat(1),
    copies: nat(0),
    counted: proof_only(Counted { all: [0] }),
  }
}

// A chest with the fewest copies and one with the most have the same average as the whole range.
fn certain(quantity: Quantity) -> Tally {
  claim result.counted.all == range_list(quantity.least, quantity.most + 1)

  proof outcomes.sum_of_range(quantity.least, quantity.most)
  Tally {
    chests: nat(2),
    misses: nat(0),
    copies: nat(quantity.least + quantity.most),
    counted: proof_only(Counted { all: range_list(quantity.least, quantity.most + 1) }),
  }
}

// Two independent rewards, given together. The item is missed only if both of them miss it.
fn both(a: Tally, b: Tally) -> Tally {
  claim result.counted.all == paired(a.counted.all, b.counted.all)

  proof outcomes.count_paired(a.counted.all, b.counted.all)
  Tally {
    chests: a.chests.mul(b.chests),
    misses: a.misses.mul(b.misses),
    copies: a.copies.mul(b.chests).add(b.copies.mul(a.chests)),
    counted: proof_only(Counted { all: paired(a.counted.all, b.counted.all) }),
  }
}

// One reward or the other, by weight. With no weight at all, nothing is given.
fn either(a: Tally, a_weight: Int, b: Tally, b_weight: Int) -> Tally {
  require a_weight >= 0, b_weight >= 0
  claim result.counted.all == mixed(a.counted.all, a_weight, b.counted.all, b_weight)

  if a_weight == 0 and b_weight == 0 { return impossible() }
  a_times = b.chests.mul(nat(a_weight))
  b_times = a.chests.mul(nat(b_weight))
  proof outcomes.count_written_out(a.counted.all, b.counted.all.size * a_weight)
  proof outcomes.count_written_out(b.counted.all, a.counted.all.size * b_weight)
  proof weighted_mean(a.miss_rate(), a_weight, b.miss_rate(), b_weight)
  proof weighted_mean(a.copy_rate(), a_weight, b.copy_rate(), b_weight)
  Tally {
    chests: a.chests.mul(a_times).add(b.chests.mul(b_times)),
    misses: a.misses.mul(a_times).add(b.misses.mul(b_times)),
    copies: a.copies.mul(a_times).add(b.copies.mul(b_times)),
    counted: proof_only(Counted { all: mixed(a.counted.all, a_weight, b.counted.all, b_weight) }),
  }
}

fn Tally.reduced(self) -> Tally {
  claim result.counted.all == @counted.all

  factor = @chests.gcd(@misses).gcd(@copies)
  Tally {
    chests: cancel(@chests, factor),
    misses: cancel(@misses, factor),
    copies: cancel(@copies, factor),
    counted: @counted,
  }
}
