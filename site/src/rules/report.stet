// The figures for every item in a chest, and how they differ between two chests.
import big { Nat }
import ./entry { Entry, Name }
import ./figures
import ./fraction { Fraction, ratio }
import ./odds { Odds, odds_of }
import ./wait { Luck, chests_needed }

// `wait` is none for an item that never drops, and `listings` is how many entries name it.
pub data Line { name: Name, odds: Odds, wait: Nat?, listings: Int }

pub fn report(chest: Entry, luck: Luck) -> List<Line> {
  chest.item_names().map(name => line_for(chest, name, luck))
}

fn line_for(chest: Entry, name: Name, luck: Luck) -> Line {
  odds = odds_of(chest, name.key)
  Line {
    name,
    odds,
    wait: chests_needed(odds.chance, luck),
    listings: chest.listings(name.key).size,
  }
}

// One item's figures on either side of a change.
pub data Shift { before: Line, now: Line }

pub type Trend = shorter | same | longer

// Each item that's in either report. They keep their earlier order, so that rows don't jump about.
pub fn compare(before: [Line], now: [Line]) -> List<Shift> {
  added = now.filter(line => before.all(other => other.name.key != line.name.key))
  (before + added).map(line => Shift {
    before: look_up(before, line.name),
    now: look_up(now, line.name),
  })
}

fn look_up(lines: [Line], name: Name) -> Line {
  if lines.first_where(line => line.name.key == name.key) is some(found) { return found }
  Line { name, odds: Odds { chance: ratio(0, 1), average: ratio(0, 1) }, wait: none, listings: 0 }
}

pub fn Shift.trend(self) -> Trend {
  if @before.wait == @now.wait { return :same }
  before = @before.wait else return :shorter
  now = @now.wait else return :longer
  if now.compare(before) > 0 { :longer } else { :shorter }
}

pub fn Shift.in_words(self) -> Text {
  if @trend() == :same { return "same" }
  before = @before.wait else return "now drops"
  now = @now.wait else return "stops dropping"
  gap = figures.wait(now.to_integer().sub(before.to_integer()).magnitude)
  if @trend() == :longer { "{gap} more" } else { "{gap} fewer" }
}

// How large the change is, from 0 to 1: the gap between the two waits, as a part of the longer.
pub fn Shift.size(self) -> F64 {
  if @trend() == :same { return 0.0 }
  (some(before), some(now)) = (@before.wait, @now.wait) else return 1.0
  kept = if @trend() == :longer { Fraction(before, now) } else { Fraction(now, before) }
  1.0 - kept.to_float()
}

pub fn summary(shifts: [Shift]) -> Text {
  longer = shifts.count(shift => shift.trend() == :longer)
  shorter = shifts.count(shift => shift.trend() == :shorter)
  match (longer, shorter) {
    (0, 0) => "No wait changed."
    (_, 0) => "{longer.with_noun("wait", "waits")} got longer."
    (0, _) => "{shorter.with_noun("wait", "waits")} got shorter."
    else => "{longer.with_noun("wait", "waits")} got longer and {shorter} got shorter."
  }
}
