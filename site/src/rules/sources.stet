// Splits an item's odds by the places that list it, to show where they come from.
import ./entry { Entry }
import ./fraction { Fraction, ratio }
import ./odds { Odds, odds_of }

// `odds` counts only the copies that come from this listing.
pub data Source { key id: Int, steps: List<Step>, odds: Odds }

// One entry on the way down to a listing, with its share of each of its table's `draws` picks.
pub data Step { key id: Int, name: Text, share: Fraction, draws: Int }

pub fn sources_of(chest: Entry, item: Str) -> List<Source> {
  chest.listings(item).map(listing => Source {
    id: listing.id,
    steps: steps_to(chest, listing.id),
    odds: odds_of(keeping_only(chest, listing.id), item),
  })
}

// What you'd get by adding the sources' chances, which is too much if two can drop together.
pub fn added_chances(sources: [Source]) -> Fraction {
  var total = ratio(0, 1)
  for source in sources { total = total.plus(source.odds.chance) }
  total
}

fn steps_to(from: Entry, id: Int) -> List<Step> {
  next = from.children().first_where(child => child.holds(id)) else return []
  step = Step {
    id: next.id,
    name: next.name.shown,
    share: from.share_of(next),
    draws: from.draws(),
  }

  [step] + steps_to(next, id)
}

// Empties every slot that isn't on the way to that entry, and leaves the weights as they are.
fn keeping_only(entry: Entry, id: Int) -> Entry {
  if not entry.holds(id) { return Entry { ..entry, content: :nothing } }
  :branch(rule, children) = entry.content else return entry
  Entry { ..entry, content: :branch(rule, children.map(child => keeping_only(child, id))) }
}
