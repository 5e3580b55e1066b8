// The figures for every item in a chest.
import big { Nat }
import ./entry { Entry, Name }
import ./odds { Odds, odds_of }
import ./wait { Luck, chests_needed }

// `wait` is none for an item that never drops, and `listings` is how many entries name it.
pub data Line { name: Name, odds: Odds, wait: Nat?, listings: Int }

pub fn report(chest: Entry, luck: Luck) -> List<Line> {
  chest.item_names().map(name => line_for(chest, name, luck))
}

fn line_for(chest: Entry, name: Name, luck: Luck) -> Line {
  odds = odds_of(chest, name.key)
  Line {
    name,
    odds,
    wait: chests_needed(odds.chance, luck),
    listings: chest.listings(name.key).size,
  }
}
