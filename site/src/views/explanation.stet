// One item's exact odds, and where they come from.
import ../rules/figures
import ../rules/fraction { Fraction }
import ../rules/long_run { LongRun }
import ../rules/report { Line, GuaranteeEffect }
import ../rules/sources { Source, Step, added_chances, sources_of }
import ../rules/wait { chests_needed }
import ../workbench
import ./tile { Tile }
import ./wait_curve { WaitCurve }

pub view Explanation(line: Line) {
  live before = workbench.shifts.first_where(shift => shift.now == line)?.before
  live is_guaranteed = line.guarantee is not none

  <div class="halves">
    <div class="stack">
      <dl>
        <ExactTile
          label={if @is_guaranteed { "Rolled chance" } else { "Chance of 1 or more" }}
          number={line.odds.chance}
          rounded={figures.percent(line.odds.chance)}
        />
        <ExactTile
          label={if @is_guaranteed { "Rolled average" } else { "Average count" }}
          number={line.odds.average}
          rounded={figures.decimal(line.odds.average)}
        />
        if line.guarantee is some(guarantee) { <LongRunTiles long_run={guarantee.long_run}/> }
      </dl>
      <Sources line={line}/>
      if line.odds.average_when_found() is some(count) {
        <p class="when-found muted">
          "A chest that {if @is_guaranteed { "rolls" } else { "has" }} any holds {figures.decimal(count)} on average."
        </p>
      }
    </div>
    if line.wait is none {
      <p class="alert warning">
        "{line.name.shown} never drops, because every way to it has a weight of 0."
      </p>
    } else {
      <div class="stack">
        <WaitCurve line={line} before={@before else line} luck={workbench.luck}/>
        if line.guarantee is some(guarantee) { <Saving line={line} guarantee={guarantee}/> }
      </div>
    }
  </div>
}

view ExactTile(label: Str, number: Fraction, rounded: Str) {
  <Tile class="exact" label={label} value={rounded} hint="exactly {number}"/>
}

view LongRunTiles(long_run: LongRun) {
  <Tile
    label="Long-run chance"
    value={figures.percent(long_run.chance)}
    hint="of all chests hold it"
  />
  <Tile
    label="Long-run average"
    value={figures.decimal(long_run.average)}
    hint="with the added copies"
  />
  <Tile
    class="whole"
    label="Players whose first copy comes from the guarantee"
    value={figures.percent(long_run.rescued)}
  />
}

// What the guarantee does to the wait.
view Saving(line: Line, guarantee: GuaranteeEffect) {
  live unaided = chests_needed(line.odds.chance, workbench.luck)
  live deadline = guarantee.deadline.with_commas()

  <p class="saving">
    if @unaided is none {
      "{line.name.shown} is never rolled, so every copy comes from the guarantee by chest {@deadline}."
    } else if guarantee.shortens_wait {
      "Without the guarantee by chest {@deadline}, this wait would be {figures.chests(@unaided)}."
    } else {
      "The guarantee by chest {@deadline} doesn't shorten this wait."
    }
  </p>
}

view Sources(line: Line) {
  live sources = sources_of(workbench.chest, line.name.key())
  live added = added_chances(@sources)

  <ul class="sources" aria-label="Where it comes from">
    for source in @sources {
      <li>
        <span class="route">{source.steps.map(step => step_text(step)).join(" › ")}</span>
        <b>{figures.percent(source.odds.chance)}</b>
      </li>
    }
  </ul>
  if @sources.size > 1 {
    <p class="combined">
      if @added == line.odds.chance {
        "No chest gets it from two of these places, so their chances simply add up."
      } else {
        "Adding these gives {figures.percent(@added)}, which is too high: a chest that gets it from several places counts only once."
      }
    </p>
  }
}

fn step_text(step: Step) -> Text {
  if step.share.is_one() and step.draws == 1 { return step.name }
  tries = if step.draws > 1 { " in each of {step.draws} draws" } else { "" }
  "{step.name} ({step.share}{tries})"
}
