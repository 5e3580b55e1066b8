// The sample chests that have been opened from the current outline.
import random
import ./rules/name { Name }
import ./rules/player { Player }
import ./rules/sampling { Haul }
import ./workbench

// A hunt for one item gives up after this many chests.
const longest_hunt = 10_000
const chests_per_frame = 50

pub var player = Player(workbench.current)
pub var latest = Haul()

// How the last hunt ended.
pub var verdict = ""

// Chests from another outline say nothing about this one.
task forget_on_change {
  restart on workbench.current

  clear()
}

pub fn clear() {
  open.stop()
  @player = Player(workbench.current)
  @latest = Haul()
  @verdict = ""
}

pub fn hunt(quarry: Name) { open(longest_hunt, quarry: quarry) }

// Stops early at a chest that has the quarry.
pub action open(count: Int, quarry: Name? = none) {
  skip if running

  @verdict = ""
  var dice = random.new(Random.bytes(8).load_le64(0))
  for opened in 1..=count {
    @latest = @player.open(workbench.chest, edit dice)
    if quarry is some(name) and @latest.has(name.key()) {
      @verdict = "{name.shown} took {opened.with_noun("chest", "chests")} this time."
      return
    }

    if opened % chests_per_frame == 0 { _ = await Window.next_frame() }
  }

  if quarry is some(name) {
    @verdict = "Still no {name.shown} after {count.with_commas()} chests."
  }
}
