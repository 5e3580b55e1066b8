// The figures for every item in a chest, and how they differ between two chests.
import big { Nat }
import ./census { times_listed }
import ./figures
import ./fraction { Fraction, ratio }
import ./guarantee { Deadline }
import ./long_run { LongRun, long_run }
import ./name { Name }
import ./odds { Odds, odds_of }
import ./outcomes { hits_in, outcomes_of }
import ./outline { Outline }
import ./wait { Luck, chests_needed_by, is_enough, is_late, is_the_wait_by }

// `odds` are as rolled, `wait` is none for an item that never drops, and `listings` is how many
// entries name it.
pub data Line {
  name: Name,
  odds: Odds,
  wait: Nat?,
  listings: Int,
  guarantee: GuaranteeEffect? = none,
}

// What an item's guarantee does for it.
pub data GuaranteeEffect { deadline: Deadline, long_run: LongRun, shortens_wait: Bool }

// With no guarantee, an item's long-run figures are its rolled ones.
pub fn Line.long_run_chance(self) -> read Fraction {
  if @guarantee is some(effect) { effect.long_run.chance } else { @odds.chance }
}

pub fn Line.long_run_average(self) -> read Fraction {
  if @guarantee is some(effect) { effect.long_run.average } else { @odds.average }
}

// Each item that the chest lists has exactly one line, and nothing else has any.
pub fn report(outline: Outline, luck: Luck) -> List<Line> {
  claim result.all_distinct(line => line.name.key())
  claim every item: Text {
    has_item(result, item) == (times_listed(outline.chest, item) > 0)
  }

  claim every line in result { line.is_true_of(outline, luck) }

  names = outline.chest.item_names()
  var lines = List<Line>()
  for at, name in names {
    invariant lines.size == at
    invariant every done in 0..at { lines[done].name == names[done] }
    invariant every line in lines { line.is_true_of(outline, luck) }

    lines.push(line_for(outline, name, luck))
  }

  lines
}

pub spec fn has_item(lines: [Line], item: Str) -> Bool {
  any line in lines { line.name.key() == item }
}

// Whether each figure is the exact one for the item that this line names. No other item's
// guarantee comes into it, and the item's own has no part in its odds.
pub spec fn Line.is_true_of(self, outline: Outline, luck: Luck) -> Bool {
  all = outcomes_of(outline.chest, @name.key())
  deadline = outline.deadlines.get(@name.key())
  @odds.chance.equals(hits_in(all), all.size)
    and @odds.average.equals(all.sum(), all.size)
    and is_the_wait_by(@wait, @odds.chance, luck, deadline)
    and @listings == times_listed(outline.chest, @name.key())
    and @guarantee?.deadline == deadline
    and if @guarantee is some(guarantee) { guarantee.is_true_of(@odds, luck) }
}

spec fn GuaranteeEffect.is_true_of(self, odds: Odds, luck: Luck) -> Bool {
  @long_run.is_true_of(odds, @deadline)
    and @shortens_wait == not is_enough(@deadline, odds.chance, luck)
}

fn line_for(outline: Outline, name: Name, luck: Luck) -> Line {
  claim result.name == name and result.is_true_of(outline, luck)

  odds = odds_of(outline.chest, name.key())
  deadline = outline.deadlines.get(name.key())
  Line {
    name,
    odds,
    wait: chests_needed_by(odds.chance, luck, deadline),
    listings: outline.chest.listings(name.key()).size,
    guarantee: deadline.map(it => effect_of(it, odds, luck)),
  }
}

fn effect_of(deadline: Deadline, odds: Odds, luck: Luck) -> GuaranteeEffect {
  GuaranteeEffect {
    deadline,
    long_run: long_run(odds, deadline),
    shortens_wait: is_late(odds.chance, luck, deadline),
  }
}

// One item's figures on either side of a change.
pub data Shift { before: Line, now: Line }

pub type Trend = shorter | same | longer

// Each item that's in either report. They keep their earlier order, so that rows don't jump about.
pub fn compare(before: [Line], now: [Line]) -> List<Shift> {
  claim every item: Text {
    result.any(shift => shift.now.name.key() == item)
      == (has_item(before, item) or has_item(now, item))
  }

  claim if before.all_distinct(line => line.name.key())
      and now.all_distinct(line => line.name.key()) {
    result.all_distinct(shift => shift.now.name.key())
  }

  claim every shift in result {
    shift.before.name.key() == shift.now.name.key()
      and shift.before.is_from(before)
      and shift.now.is_from(now)
  }

  claim every at, line in before { result.get(at)?.now.name.key() == line.name.key() }

  added = now.filter(line => before.all(other => other.name.key() != line.name.key()))
  lines = before + added
  var shifts = List<Shift>()
  for at, line in lines {
    invariant shifts.size == at
    invariant every done in 0..at { shifts[done].now.name.key() == lines[done].name.key() }

    shifts.push(Shift { before: look_up(before, line.name), now: look_up(now, line.name) })
  }

  shifts
}

// Whether this is one of those lines, or else says that an item which they lack never drops.
pub spec fn Line.is_from(self, lines: [Line]) -> Bool {
  if has_item(lines, @name.key()) { return lines.has(self) }
  @odds.chance.equals(0, 1)
    and @odds.average.equals(0, 1)
    and @wait is none
    and @listings == 0
    and @guarantee is none
}

fn look_up(lines: [Line], name: Name) -> Line {
  claim result.name.key() == name.key() and result.is_from(lines)

  if lines.first_where(line => line.name.key() == name.key()) is some(found) { return found }
  Line { name, odds: Odds { chance: ratio(0, 1), average: ratio(0, 1) }, wait: none, listings: 0 }
}

pub fn Shift.trend(self) -> Trend {
  claim (result == :shorter) == ends_sooner(@now.wait, @before.wait)
  claim (result == :longer) == ends_sooner(@before.wait, @now.wait)

  if @before.wait == @now.wait { return :same }
  before = @before.wait else return :shorter
  now = @now.wait else return :longer
  if now.compare(before) > 0 { :longer } else { :shorter }
}

pub spec fn ends_sooner(wait: Nat?, other: Nat?) -> Bool {
  chests = wait else return false
  if other is some(more) { chests.value() < more.value() } else { true }
}

pub fn Shift.in_words(self) -> Text {
  if @trend() == :same { return "same" }
  before = @before.wait else return "now drops"
  now = @now.wait else return "stops dropping"
  gap = figures.wait(now.to_integer().sub(before.to_integer()).magnitude)
  if @trend() == :longer { "{gap} more" } else { "{gap} fewer" }
}

// How large the change is, from 0 to 1: the gap between the two waits, as a part of the longer.
pub fn Shift.size(self) -> F64 {
  if @trend() == :same { return 0.0 }
  (some(before), some(now)) = (@before.wait, @now.wait) else return 1.0
  kept = if @trend() == :longer { Fraction(before, now) } else { Fraction(now, before) }
  1.0 - kept.to_float()
}

pub fn summary(shifts: [Shift]) -> Text {
  longer = shifts.count(shift => shift.trend() == :longer)
  shorter = shifts.count(shift => shift.trend() == :shorter)
  match (longer, shorter) {
    (0, 0) => "No wait changed."
    (_, 0) => "{longer.with_noun("wait", "waits")} got longer."
    (0, _) => "{shorter.with_noun("wait", "waits")} got shorter."
    else => "{longer.with_noun("wait", "waits")} got longer and {shorter} got shorter."
  }
}
