// One player's counts toward their guarantees, which carry on from one sample chest to the next.
import random { Rng }
import ./entry { Entry, Name }
import ./guarantee { Deadline }
import ./outline { Outline }
import ./sampling { Haul, Prize, open_chest }

// `misses` is how many chests in a row have had no copy of the item with the key `item`.
type Timer { item: Text, name: Name, deadline: Deadline, misses: Int = 0 }
  claim 0 <= @misses < @deadline

pub type Player { timers: List<Timer> }

pub fn Player.new(outline: Outline) -> Player {
  Player {
    timers: outline.named_guarantees()
      .map(it => Timer { item: it.item.key(), name: it.item, deadline: it.by_chest }),
  }
}

pub fn Player.open(edit self, chest: Entry, edit dice: Rng) -> Haul {
  var haul = open_chest(chest, edit dice)
  for edit timer in @timers { timer.count(edit haul) }
  haul
}

fn Timer.count(edit self, edit haul: Haul) {
  spec is_due = not (old haul).has(old @item) and old @misses + 1 == old @deadline

  // The count is of the chests in a row with no copy, and the type keeps it below the deadline.
  claim identical(self, Timer {
    ..old self,
    misses: if haul.has(@item) { 0 } else { old @misses + 1 },
  })

  // One copy is added just when it's due, and nothing else in the chest changes.
  claim every item: Text {
    haul.get(item)
      == if item == @item and is_due {
        Prize { name: @name, copies: 1, is_added: true }
      } else {
        (old haul).get(item)
      }
  }

  if not haul.has(@item) and @misses + 1 == @deadline {
    haul[@item] = Prize { name: @name, copies: 1, is_added: true }
  }

  @misses = if haul.has(@item) { 0 } else { @misses + 1 }
}
