// One player's counts toward their guarantees, which carry on from one sample chest to the next.
import random { Rng }
import ./entry { Entry, Name }
import ./guarantee { Deadline }
import ./outline { Outline }
import ./sampling { Haul, Prize, open_chest }

// `misses` is how many chests in a row have had no copy of the item with the key `item`.
type Timer { item: Text, name: Name, deadline: Deadline, misses: Int = 0 }
  claim 0 <= @misses < @deadline

pub type Player { timers: List<Timer> }
  claim @timers.all_distinct(timer => timer.item)

pub fn Player.new(outline: Outline) -> Player {
  claim every item, deadline in outline.deadlines {
    result.timers.any(timer => timer.item == item and timer.deadline == deadline)
  }

  claim every timer in result.timers { timer.misses == 0 and outline.deadlines.has(timer.item) }

  Player {
    timers: outline.guarantees()
      .map(it => Timer { item: it.name.key(), name: it.name, deadline: it.deadline }),
  }
}

pub fn Player.open(edit self, chest: Entry, edit dice: Rng) -> Haul {
  claim @timers.size == old @timers.size
  claim every at, timer in @timers { timer.follows((old @timers)[at], result.has(timer.item)) }

  var haul = open_chest(chest, edit dice)
  for edit timer in @timers { timer.count(edit haul) }
  haul
}

// How many more chests the item's guarantee can take, if it has one. It's 1 if the next is the
// last.
pub fn Player.chests_left(self, item: Str) -> Deadline? {
  claim (result is none) == every timer in @timers { timer.item != item }
  claim every timer in @timers {
    if timer.item == item { result == timer.deadline - timer.misses }
  }

  timer = try @timers.first_where(it => it.item == item)
  timer.deadline - timer.misses
}

// Whether this counts one more chest than `earlier`. As no count reaches its deadline, no player
// opens that many chests in a row without a copy.
spec fn Timer.follows(self, earlier: Timer, has_copy: Bool) -> Bool {
  @item == earlier.item
    and @deadline == earlier.deadline
    and @misses == if has_copy { 0 } else { earlier.misses + 1 }
}

fn Timer.count(edit self, edit haul: Haul) {
  spec is_due = not (old haul).has(old @item) and old @misses + 1 == old @deadline

  claim @follows(old self, haul.has(@item))

  // One copy is added just when it's due, and nothing else in the chest changes.
  claim every item: Text {
    haul.get(item)
      == if item == @item and is_due {
        Prize { name: @name, copies: 1, is_added: true }
      } else {
        (old haul).get(item)
      }
  }

  if not haul.has(@item) and @misses + 1 == @deadline {
    haul[@item] = Prize { name: @name, copies: 1, is_added: true }
  }

  @misses = if haul.has(@item) { 0 } else { @misses + 1 }
}
