// Outlines to start from.
import ./build { branch, item, nothing }
import ./entry { Entry }
import ./guarantee { Guarantee }
import ./name { Name }
import ./outline { Outline }

pub table Example | title: Str {
  hoard           | "Dragon's hoard"
  booster         | "Card booster"
  ten_pull        | "Ten-pull banner"
  two_halves      | "Why 50% + 50% isn't 100%"
  pity_timer      | "What a pity timer costs"
  empty           | "An empty chest"
}

pub fn Example.outline(self) -> Outline {
  chest = match self {
    :hoard => hoard()
    :booster => booster()
    :ten_pull => ten_pull()
    :two_halves => two_halves()
    :pity_timer => pity_timer()
    :empty => branch("New chest", 1, :pick_one, [])
  }

  guarantees = if self == :pity_timer { pity_guarantees() } else { [] }
  Outline(chest, guarantees: guarantees) catch _ { panic("each example is within the limits") }
}

// A move that's worth trying first in an example, as the names of an entry and of its new table.
table first_move(example: Example) -> (Str, Str)? {
  :hoard      => ("Dragon egg", "Rare finds")
  :booster    => ("Moon queen", "Rares")
  :ten_pull   => ("Star captain", "Standard heroes")
  :two_halves => ("Apple", "Left pouch")
  :pity_timer => ("Sky crown", "Rare wishes")
  :empty      => none
}

// Returns an entry and a table to move it into, if this outline is an untouched example.
pub fn suggested_move(outline: Outline) -> (Entry, Entry)? {
  (moved, home) = try first_move(try Example.all.first_where(it => it.outline() == outline))
  entries = outline.chest.all()
  (
    try entries.first_where(it => it.name.shown == moved),
    try entries.first_where(it => it.name.shown == home),
  )
}

fn hoard() -> Entry {
  branch("Dragon's hoard", 1, :give_all, [
    item("Gold", copies: 20, up_to: 50),
    branch("Supplies", 10, :draw(3), [
      item("Health potion", weight: 8),
      item("Ruby", weight: 1),
      nothing(weight: 11),
    ]),
    branch("Main prize", 10, :pick_one, [
      branch("Common gear", 70, :pick_one, [
        item("Iron sword", weight: 3),
        item("Oak shield", weight: 2),
      ]),
      branch("Rare finds", 25, :pick_one, [
        item("Ruby", weight: 3, up_to: 3),
        item("Spell scroll", weight: 1),
      ]),
      branch("Legendary", 5, :pick_one, [
        item("Phoenix feather", weight: 3),
        item("Dragon egg", weight: 2),
      ]),
    ]),
  ])
}

fn booster() -> Entry {
  branch("Card booster", 1, :give_all, [
    branch("Common slots", 1, :draw(6), [
      item("Town guard", weight: 10),
      item("Giant rat", weight: 10),
      item("Healing herb", weight: 4),
      item("Fire bolt", weight: 1),
    ]),
    branch("Rare slot", 1, :pick_one, [
      branch("Rares", 7, :pick_one, [
        item("Fire bolt", weight: 2),
        item("Frost wand"),
        item("Ghost knight"),
      ]),
      branch("Mythics", 1, :pick_one, [item("Moon queen", weight: 3), item("Sun titan")]),
    ]),
    branch("Foil slot", 1, :pick_one, [item("Sun titan"), nothing(weight: 199)]),
  ])
}

fn ten_pull() -> Entry {
  branch("Ten-pull banner", 1, :draw(10), [
    branch("Five stars", 0.6, :pick_one, [
      item("Star captain"),
      branch("Standard heroes", 1, :pick_one, [
        item("Moon archer"), item("Storm monk"), item("Flame witch"),
      ]),
    ]),
    branch("Four stars", 5.1, :give_all, [
      item("Crystal shard", copies: 2),
      branch("Weapons", 1, :pick_one, [item("Silver bow"), item("War axe", weight: 2)]),
    ]),
    item("Training sword", weight: 94.3),
  ])
}

fn two_halves() -> Entry {
  branch("Two pouches", 1, :give_all, [
    branch("Left pouch", 1, :pick_one, [item("Brass key"), item("Old bone")]),
    branch("Right pouch", 1, :pick_one, [item("Brass key"), item("Apple")]),
  ])
}

// The crown and the blade are rolled equally often, so all that differs is the crown's guarantee.
// The bow's comes too late to help most players.
fn pity_timer() -> Entry {
  branch("Wishing well", 1, :pick_one, [
    branch("Mythic wishes", 2, :pick_one, [item("Sky crown"), item("Star blade")]),
    branch("Rare wishes", 18, :pick_one, [item("Silver bow"), item("Frost wand")]),
    item("Copper coin", weight: 80, copies: 5, up_to: 10),
  ])
}

fn pity_guarantees() -> List<Guarantee> {
  [
    Guarantee { name: Name("Sky crown"), deadline: 90 },
    Guarantee { name: Name("Silver bow"), deadline: 40 },
  ]
}
