// What lies ahead of a player who has already opened some chests. Each chest is rolled afresh, so
// all that their past can change is how many chests are left until a guarantee is due.
import big { Nat }
import ./fraction { Fraction, nat, ratio }
import ./guarantee { Deadline }
import ./report { Line, ends_sooner }
import ./wait { Luck, is_the_wait_by, more_chests_help }

// What a dry run has done for the item. With no guarantee, that's nothing. With one, it has left
// that many chests to go, which may or may not be fewer than the wait that the player began with.
pub type Progress = no_nearer | same_wait(left: Deadline) | shorter_wait(left: Deadline) | due

// `chance` is that the next chest holds the item, and `wait` is from here to the next copy.
pub data Outlook { chance: Fraction, wait: Nat?, progress: Progress }

// `left` is how many more chests the item's guarantee can take, if it has one. This starts from the
// line's wait, since working out a new one for every frame of a run would be slow.
pub fn outlook_for(line: Line, left: Deadline?) -> Outlook {
  claim if left == 1 { result.chance.is_one() } else { result.chance == line.odds.chance }

  // Without a guarantee, no dry run brings the item any nearer.
  claim if left is none { result.wait == line.wait and result.progress == :no_nearer }

  // The sentence agrees with the figures.
  claim match result.progress {
    :no_nearer => left is none
    :same_wait(chests) => left == chests and chests > 1 and result.wait == line.wait
    :shorter_wait(chests) => left == chests and chests > 1 and ends_sooner(result.wait, line.wait)
    :due => left == 1
  }

  chance = line.odds.chance
  chests = left else return Outlook { chance, wait: line.wait, progress: :no_nearer }
  if chests == 1 {
    Outlook { chance: ratio(1, 1), wait: nat(1), progress: :due }
  } else if line.wait is some(wait) and wait.compare(nat(chests)) <= 0 {
    Outlook { chance, wait, progress: :same_wait(chests) }
  } else {
    Outlook { chance, wait: nat(chests), progress: :shorter_wait(chests) }
  }
}

// The wait from here is exactly that of a new player whose guarantee is the chests that are left.
// So it's never longer than the wait that this player began with.
pub proof fn wait_from_here_is_exact(line: Line, luck: Luck, deadline: Deadline, left: Deadline) {
  require line.odds.chance.is_chance(), left <= deadline
  require is_the_wait_by(line.wait, line.odds.chance, luck, deadline)

  claim is_the_wait_by(outlook_for(line, left).wait, line.odds.chance, luck, left)
  claim not ends_sooner(line.wait, outlook_for(line, left).wait)

  // If one chest short of the whole wait isn't enough, then no fewer are.
  if line.wait is some(whole) {
    more_chests_help(line.odds.chance, luck, left - 1, whole.value() - 1)
  }
}
