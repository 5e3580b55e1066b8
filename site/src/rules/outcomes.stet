// What an outline means, for the proofs. None of this runs.
//
// It writes out every way that a chest can turn out, as a list whose places are all equally likely.
// Each place holds the number of copies of one item. A chance or an average is then a matter of
// counting, and needs no rule of probability.
import ./entry { Entry }

pub spec fn outcomes_of(entry: Entry, item: Str) -> [Int] {
  match entry.content {
    :item(quantity) if entry.name.key() == item => range_list(quantity.least, quantity.most + 1)
    :item(_) | :nothing => [0]
    :branch(:give_all, children) => when_all_given(children, children.size, item)
    :branch(:pick_one, children) => when_one_picked(children, children.size, item)
    :branch(:draw(draws), children) =>
      when_drawn(when_one_picked(children, children.size, item), draws)
  }
}

// The outcomes of giving the first `count` children.
pub spec fn when_all_given(children: [Entry], count: Int, item: Str) -> [Int] {
  if not 0 < count <= children.size { return [0] }
  paired(when_all_given(children, count - 1, item), outcomes_of(children[count - 1], item))
}

// The outcomes of picking one of the first `count` children.
pub spec fn when_one_picked(children: [Entry], count: Int, item: Str) -> [Int] {
  if not 0 < count <= children.size { return [0] }
  last = children[count - 1]
  mixed(
    when_one_picked(children, count - 1, item),
    total_weight(children[..count - 1]),
    outcomes_of(last, item),
    last.weight.units,
  )
}

pub spec fn total_weight(children: [Entry]) -> Int { children.sum(child => child.weight.units) }

pub spec fn when_drawn(once: [Int], draws: Int) -> [Int] {
  if draws <= 0 { [0] } else { paired(when_drawn(once, draws - 1), once) }
}

// Each outcome of `a` together with each outcome of `b`.
pub spec fn paired(a: [Int], b: [Int]) -> [Int] {
  last = a.last() else return []
  paired(a[..a.size - 1], b) + raised(b, last)
}

pub spec fn raised(outcomes: [Int], extra: Int) -> [Int] { outcomes.map(copies => copies + extra) }

// The outcomes of `a` and of `b`, repeated until they take up room in the ratio of their weights.
pub spec fn mixed(a: [Int], a_weight: Int, b: [Int], b_weight: Int) -> [Int] {
  if a_weight == 0 and b_weight == 0 { return [0] }
  written_out(a, b.size * a_weight) + written_out(b, a.size * b_weight)
}

pub spec fn written_out(outcomes: [Int], times: Int) -> [Int] {
  if times <= 0 { [] } else { written_out(outcomes, times - 1) + outcomes }
}

pub spec fn hits_in(outcomes: [Int]) -> Int { outcomes.count(copies => copies >= 1) }

pub spec fn misses_in(outcomes: [Int]) -> Int { outcomes.count(copies => copies == 0) }

pub spec fn are_counts(outcomes: [Int]) -> Bool {
  every copies in outcomes { copies >= 0 }
}

pub proof fn count_raised(outcomes: [Int], extra: Int) {
  require are_counts(outcomes), extra >= 0
  claim raised(outcomes, extra).size == outcomes.size and are_counts(raised(outcomes, extra))
  claim misses_in(raised(outcomes, extra)) == if extra == 0 { misses_in(outcomes) } else { 0 }
  claim raised(outcomes, extra).sum() == outcomes.sum() + extra * outcomes.size

  if outcomes.size > 0 { count_raised(outcomes[..outcomes.size - 1], extra) }
}

pub proof fn count_paired(a: [Int], b: [Int]) {
  require are_counts(a), are_counts(b)
  claim paired(a, b).size == a.size * b.size and are_counts(paired(a, b))
  claim misses_in(paired(a, b)) == misses_in(a) * misses_in(b)
  claim paired(a, b).sum() == a.sum() * b.size + b.sum() * a.size

  if a.last() is some(last) {
    count_paired(a[..a.size - 1], b)
    count_raised(b, last)
  }
}

pub proof fn count_written_out(outcomes: [Int], times: Int) {
  require are_counts(outcomes), times >= 0
  claim written_out(outcomes, times).size == outcomes.size * times
  claim are_counts(written_out(outcomes, times))
  claim misses_in(written_out(outcomes, times)) == misses_in(outcomes) * times
  claim written_out(outcomes, times).sum() == outcomes.sum() * times

  if times > 0 { count_written_out(outcomes, times - 1) }
}

pub proof fn sum_of_range(least: Int, most: Int) {
  decreases most - least
  require least <= most
  claim 2 * range_list(least, most + 1).sum() == (least + most) * (most + 1 - least)

  if least < most { sum_of_range(least, most - 1) }
}

pub proof fn each_hit_has_a_copy(outcomes: [Int]) {
  require are_counts(outcomes)
  claim hits_in(outcomes) == outcomes.size - misses_in(outcomes)
  claim hits_in(outcomes) <= outcomes.sum()

  if outcomes.size > 0 { each_hit_has_a_copy(outcomes[..outcomes.size - 1]) }
}
