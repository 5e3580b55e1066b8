// How many chests a player opens before their first copy of an item.
//
// The chance of `n` misses in a row has far too many digits to write out when `n` is in the
// millions. So this keeps it between two bounds, and tightens those until they settle the answer.
import big { Nat, power }
import ./fraction { Fraction, nat }
import ./guarantee { Deadline }
import ./stretch
import ./proportions { Ratio, order_carries_over, products_keep_order }

// A player is this unlucky if no more than one player in `one_in` waits longer.
pub table Luck | one_in: Int | label: Str {
  typical      | 2           | "A typical player"
  one_in_10    | 10          | "An unlucky player, 1 in 10"
  one_in_20    | 20          | "An unlucky player, 1 in 20"
  one_in_100   | 100         | "An unlucky player, 1 in 100"
}

// The percentage of players who wait no longer than this one.
pub fn Luck.percent_served(self) -> Int {
  claim (100 - result) * @one_in == 100

  100 - 100 / @one_in
}

// Whether at most one player in `luck.one_in` has missed in every one of that many chests.
pub spec fn is_enough(chests: Int, chance: Fraction, luck: Luck) -> Bool {
  all = chance.bottom.value()
  power(all - chance.top.value(), chests) * luck.one_in <= power(all, chests)
}

// The wait is enough chests, where one fewer isn't. It's none just if the item never drops.
pub spec fn is_the_wait(wait: Nat?, chance: Fraction, luck: Luck) -> Bool {
  chests = wait else return chance.top.value() == 0
  chance.top.value() != 0
    and is_enough(chests.value(), chance, luck)
    and not is_enough(chests.value() - 1, chance, luck)
}

pub fn chests_needed(chance: Fraction, luck: Luck) -> Nat? {
  claim is_the_wait(result, chance, luck)

  if chance.is_zero() { return none }

  // With a scale that's a multiple of `one_in`, an exact tie is never rounded.
  var scale = quotient(chance.bottom, chance.top).mul(nat(luck.one_in)).shl(40)
  loop {
    if settle(chance, luck, scale) is some(chests) { return chests }
    scale = scale.mul(scale)
  }
}

// Nobody is still waiting at a guarantee's deadline, and until then it helps no one.
pub spec fn is_the_wait_by(wait: Nat?, chance: Fraction, luck: Luck, deadline: Deadline?) -> Bool {
  due = deadline else return is_the_wait(wait, chance, luck)
  chests = wait else return false
  chests.value() <= due
    and (chests.value() == due or is_enough(chests.value(), chance, luck))
    and not is_enough(chests.value() - 1, chance, luck)
}

pub fn chests_needed_by(chance: Fraction, luck: Luck, deadline: Deadline?) -> Nat? {
  require chance.is_chance()
  claim is_the_wait_by(result, chance, luck, deadline)

  due = deadline else return chests_needed(chance, luck)
  proof more_chests_help(chance, luck, due - 1, due)
  if is_late(chance, luck, due) { nat(due) } else { chests_needed(chance, luck) }
}

// Whether rolls alone would leave this player still waiting after that many chests.
pub fn is_late(chance: Fraction, luck: Luck, chests: Deadline) -> Bool {
  require chance.is_chance()
  claim result == not is_enough(chests, chance, luck)

  compare_drought(chance, chests, nat(1), nat(luck.one_in)) > 0
}

// Returns -1, 0 or 1, as the chance of that many misses in a row is below, at or above
// `top / bottom`.
pub fn compare_drought(chance: Fraction, chests: Deadline, top: Nat, bottom: Nat) -> Int {
  require chance.is_chance(), not bottom.is_zero()
  claim result == stretch.rescued_share(chance.exact(), chests).side_of(over(top, bottom))

  // Bounds could take millions of digits to tell a tiny chance from none at all.
  if top.is_zero() { return Int(not chance.is_one()) }
  var scale = nat(1).shl(128)
  loop {
    drought = one_miss(chance, scale).repeated(chests, chance, scale)
    proof bounds_decide(
      over(drought.low, scale),
      drought.exactly(chance),
      over(drought.high, scale),
      over(top, bottom),
    )
    mark = top.mul(scale)
    side = drought.low.mul(bottom).compare(mark)
    if side == drought.high.mul(bottom).compare(mark) { return side }

    // With a scale that's a multiple of `bottom`, an exact tie is never rounded. But that can have
    // thousands of digits, so smaller scales are tried first.
    scale = if scale.compare(bottom) < 0 { scale.mul(scale) } else { scale.mul(scale).mul(bottom) }
  }
}

// The chance of missing in `chests` chests in a row is from `low / scale` to `high / scale`.
data Drought { chests: Nat, low: Nat, high: Nat }

spec fn Drought.bounds(self, chance: Fraction, scale: Nat) -> Bool {
  over(@low, scale).is_at_most(@exactly(chance)) and @exactly(chance).is_at_most(over(@high, scale))
}

spec fn Drought.exactly(self, chance: Fraction) -> Ratio {
  all = chance.bottom.value()
  Ratio {
    top: power(all - chance.top.value(), @chests.value()),
    bottom: power(all, @chests.value()),
  }
}

spec fn over(top: Nat, bottom: Nat) -> Ratio { Ratio { top: top.value(), bottom: bottom.value() } }

// Returns none if the bounds at this scale are too far apart to be sure.
fn settle(chance: Fraction, luck: Luck, scale: Nat) -> Nat? {
  claim if result is some(chests) {
    is_enough(chests.value(), chance, luck) and not is_enough(chests.value() - 1, chance, luck)
  }

  one = one_miss(chance, scale)
  longest = longest_common(one, chance, luck, scale)
  next = longest.followed_by(one, chance, scale)
  spec limit = Ratio { top: 1, bottom: luck.one_in }
  proof order_carries_over(over(longest.low, scale), longest.exactly(chance), limit)
  proof order_carries_over(next.exactly(chance), over(next.high, scale), limit)
  is_sure = is_common(longest.low, luck, scale) and not is_common(next.high, luck, scale)
  if is_sure { next.chests } else { none }
}

// The longest run of `step`s that may befall more than one player in `one_in`, found by doubling.
fn longest_common(step: Drought, chance: Fraction, luck: Luck, scale: Nat) -> Drought {
  proved require step.bounds(chance, scale)
  claim result.bounds(chance, scale)

  if not is_common(step.high, luck, scale) {
    return Drought { chests: nat(0), low: copy scale, high: copy scale }
  }

  even = longest_common(step.followed_by(step, chance, scale), chance, luck, scale)
  odd = even.followed_by(step, chance, scale)
  if is_common(odd.high, luck, scale) { odd } else { even }
}

fn is_common(bound: Nat, luck: Luck, scale: Nat) -> Bool {
  bound.mul(nat(luck.one_in)).compare(scale) > 0
}

fn one_miss(chance: Fraction, scale: Nat) -> Drought {
  require not scale.is_zero()
  claim result.bounds(chance, scale) and result.chests.value() == 1

  misses = chance.bottom.checked_sub(chance.top) else panic("a chance is at most 1")
  Drought {
    chests: nat(1),
    low: quotient(misses.mul(scale), chance.bottom),
    high: quotient_up(misses.mul(scale), chance.bottom),
  }
}

fn Drought.followed_by(self, other: Drought, chance: Fraction, scale: Nat) -> Drought {
  proved require @bounds(chance, scale), other.bounds(chance, scale)
  claim result.bounds(chance, scale)
  claim result.chests.value() == @chests.value() + other.chests.value()

  joined = Drought {
    chests: @chests.add(other.chests),
    low: quotient(@low.mul(other.low), scale),
    high: quotient_up(@high.mul(other.high), scale),
  }

  proof chances_multiply(self, other, joined, chance)
  proof bounds_multiply(self, other, joined, chance, scale)
  joined
}

fn Drought.repeated(self, times: Int, chance: Fraction, scale: Nat) -> Drought {
  proved require times >= 1, @bounds(chance, scale)
  claim result.bounds(chance, scale) and result.chests.value() == @chests.value() * times

  if times == 1 { return self }
  even = @followed_by(self, chance, scale).repeated(times / 2, chance, scale)
  if times % 2 == 0 { even } else { even.followed_by(self, chance, scale) }
}

fn quotient(number: Nat, divisor: Nat) -> Nat {
  claim divisor.value() > 0 and result.value() * divisor.value() <= number.value()

  number.div_rem(divisor)?.quotient else panic("divided by zero")
}

fn quotient_up(number: Nat, divisor: Nat) -> Nat {
  claim result.value() * divisor.value() >= number.value()

  division = number.div_rem(divisor) else panic("divided by zero")
  if division.remainder.is_zero() { division.quotient } else { division.quotient.add(nat(1)) }
}

proof fn chances_multiply(a: Drought, b: Drought, joined: Drought, chance: Fraction) {
  require joined.chests.value() == a.chests.value() + b.chests.value()
  claim joined.exactly(chance) == a.exactly(chance).times(b.exactly(chance))

  big.exponents_add(chance.bottom.value(), a.chests.value(), b.chests.value())
  big.exponents_add(chance.bottom.value() - chance.top.value(), a.chests.value(), b.chests.value())
}

proof fn bounds_multiply(a: Drought, b: Drought, joined: Drought, chance: Fraction, scale: Nat) {
  spec exact = a.exactly(chance).times(b.exactly(chance))
  spec lowest = over(a.low, scale).times(over(b.low, scale))
  spec highest = over(a.high, scale).times(over(b.high, scale))

  require a.bounds(chance, scale), b.bounds(chance, scale), joined.exactly(chance) == exact
  require over(joined.low, scale).is_at_most(lowest), highest.is_at_most(over(joined.high, scale))

  claim joined.bounds(chance, scale)

  // The products of the bounds bound the product.
  products_keep_order(over(a.low, scale), a.exactly(chance), over(b.low, scale), b.exactly(chance))
  products_keep_order(
    a.exactly(chance),
    over(a.high, scale),
    b.exactly(chance),
    over(b.high, scale),
  )

  // Rounding outward only widens them.
  order_carries_over(over(joined.low, scale), lowest, exact)
  order_carries_over(exact, highest, over(joined.high, scale))
}

proof fn bounds_decide(low: Ratio, exact: Ratio, high: Ratio, mark: Ratio) {
  require low.is_at_most(exact), exact.is_at_most(high), mark.is_valid()
  claim low.side_of(mark) <= exact.side_of(mark) <= high.side_of(mark)
}

pub proof fn more_chests_help(chance: Fraction, luck: Luck, fewer: Int, more: Int) {
  decreases more - fewer
  require chance.is_chance(), fewer >= 0
  claim if fewer <= more and is_enough(fewer, chance, luck) { is_enough(more, chance, luck) }

  if fewer < more { more_chests_help(chance, luck, fewer, more - 1) }
}
