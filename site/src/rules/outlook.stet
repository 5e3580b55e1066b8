// What lies ahead of a player who has already opened some chests. Each chest is rolled afresh, so
// all that their past can change is how many chests are left until a guarantee is due.
import big { Nat }
import ./fraction { Fraction, nat, ratio }
import ./guarantee { Deadline }
import ./report { Line }

// What a dry run has done for the item. With no guarantee, that's nothing. With one, it has left
// that many chests to go, which may or may not be fewer than the wait that the player began with.
pub type Progress = no_nearer | same_wait(left: Deadline) | shorter_wait(left: Deadline) | due

// `chance` is that the next chest holds the item, and `wait` is from here to the next copy.
pub data Outlook { chance: Fraction, wait: Nat?, progress: Progress }

// `left` is how many more chests the item's guarantee can take, if it has one. This starts from the
// line's wait, since working out a new one for every frame of a run would be slow.
pub fn outlook_for(line: Line, left: Deadline?) -> Outlook {
  chance = line.odds.chance
  chests = left else return Outlook { chance, wait: line.wait, progress: :no_nearer }
  if chests == 1 {
    Outlook { chance: ratio(1, 1), wait: nat(1), progress: :due }
  } else if line.wait is some(wait) and wait.compare(nat(chests)) <= 0 {
    Outlook { chance, wait, progress: :same_wait(chests) }
  } else {
    Outlook { chance, wait: nat(chests), progress: :shorter_wait(chests) }
  }
}
