// What lies ahead of a player who has already opened some chests. Each chest is rolled afresh, so
// all that their past can change is how many chests are left until a guarantee is due.
import big { Nat }
import ./fraction { Fraction, nat, ratio }
import ./guarantee { Deadline }
import ./report { Line }

// `chance` is that the next chest holds the item, and `wait` is from here to the next copy.
pub data Outlook { chance: Fraction, wait: Nat? }

// `left` is how many more chests the item's guarantee can take, if it has one. This starts from the
// line's wait, since working out a new one for every frame of a run would be slow.
pub fn outlook_for(line: Line, left: Deadline?) -> Outlook {
  chests = left else return Outlook { chance: line.odds.chance, wait: line.wait }
  comes_sooner = if line.wait is some(wait) { wait.compare(nat(chests)) <= 0 } else { false }
  Outlook {
    chance: if chests == 1 { ratio(1, 1) } else { line.odds.chance },
    wait: if comes_sooner { line.wait } else { nat(chests) },
  }
}
