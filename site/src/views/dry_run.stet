// How long one item has been missing from the samples, and what that does to its odds.
import ../rules/figures
import ../rules/outlook { Progress, outlook_for }
import ../rules/report { Line }
import ../samples
import ../workbench
import ./tile { Tile }

pub view DryRun(line: Line) {
  live item = line.name.key()
  live run = samples.player.record.dry_run(@item)
  live left = samples.player.chests_left(@item)
  live outlook = outlook_for(line, @left)

  // A chance can have thousands of digits, so it's rounded when it changes, and not in every frame.
  live chance = @outlook.chance
  live percent = figures.percent(@chance)

  <section class="dry-run" aria-label="Dry run for {line.name.shown}">
    <dl>
      <Tile label="Dry run" value={@run.with_commas()} hint="in a row with no {line.name.shown}"/>
      <Tile
        label="Longest dry run"
        value={samples.player.record.longest_dry_run(@item).with_commas()}
        hint="in these samples"
      />
      <Tile label="Next chest" value={@percent} hint="chance of a copy"/>
      <Tile
        label="Wait from here"
        value={figures.wait(@outlook.wait)}
        hint="in chests, for {workbench.luck.percent_served()}% of players"
      />
    </dl>
    if @run > 0 {
      <p class="lesson">{lesson(line.name.shown, @outlook.progress)}</p>
    }
  </section>
}

fn lesson(name: Str, progress: Progress) -> Text {
  match progress {
    :no_nearer => "{name} is no nearer, because a chest doesn't remember the ones before it."
    :same_wait(left) => "{name} is nearer to its guarantee, {left.with_commas()} chests away, but this wait is no shorter."
    :shorter_wait(left) =>
      "{name} is nearer, but only because it's guaranteed within {left.with_commas()} more chests."
    :due => "{name} really is due, because it's guaranteed in the next chest."
  }
}
