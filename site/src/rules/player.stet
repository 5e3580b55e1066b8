// One player, whose dry runs carry on from one sample chest to the next and set off guarantees.
import random { Rng }
import ./entry { Entry }
import ./guarantee { Deadline, Guarantee }
import ./outline { Outline }
import ./sampling { Haul, Prize, Record, open_chest }

// `guarantees` goes by each item's key. They count nothing themselves, and read the dry runs in
// `record`, which are the ones that the page shows.
pub type Player { guarantees: Map<Text, Guarantee>, pub readonly record: Record }
  // No player opens as many chests as a deadline in a row without a copy.
  claim every item, guarantee in @guarantees { 0 <= @record.dry_run(item) < guarantee.deadline }

pub fn Player.new(outline: Outline) -> Player {
  claim every item: Text {
    result.guarantees.get(item)?.deadline == outline.deadlines.get(item)
  }

  claim result.record.opened == 0 and every item: Text { result.record.dry_run(item) == 0 }

  Player { guarantees: Map.of(outline.guarantees(), it => (it.name.key(), it)), record: Record() }
}

pub fn Player.open(edit self, chest: Entry, edit dice: Rng) -> Haul {
  claim identical(@guarantees, old @guarantees) and @record.opened == old @record.opened + 1
  claim every item: Text {
    @record.dry_run(item) == if result.has(item) { 0 } else { (old @record).dry_run(item) + 1 }
  }

  var haul = open_chest(chest, edit dice)
  @top_up(edit haul)
  @record.add(haul)
  haul
}

// How many more chests the item's guarantee can take, if it has one. It's 1 if the next is the
// last.
pub fn Player.chests_left(self, item: Str) -> Deadline? {
  claim (result is none) == not @guarantees.has(item)
  claim if @guarantees.get(item) is some(guarantee) {
    result == guarantee.deadline - @record.dry_run(item)
  }

  (try @guarantees.get(item)).deadline - @record.dry_run(item)
}

fn Player.top_up(self, edit haul: Haul) {
  // One copy is added just when it's due, and nothing else in the chest changes.
  claim every item: Text { haul.get(item) == @prize_due(item, old haul) }

  for item, guarantee in @guarantees {
    invariant every other: Text {
      haul.get(other)
        == if _rest.has(other) { (old haul).get(other) } else { @prize_due(other, old haul) }
    }

    if not haul.has(item) and @record.dry_run(item) + 1 == guarantee.deadline {
      haul[item] = Prize { name: guarantee.name, copies: 1, is_added: true }
    }
  }
}

// What this player gets of the item, from a next chest that rolls `rolled`.
spec fn Player.prize_due(self, item: Str, rolled: Haul) -> Prize? {
  guarantee = @guarantees.get(item) else return rolled.get(item)
  if rolled.has(item) or @record.dry_run(item) + 1 != guarantee.deadline { return rolled.get(item) }
  Prize { name: guarantee.name, copies: 1, is_added: true }
}
