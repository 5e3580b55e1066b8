// One item's exact odds, and where they come from.
import ../rules/figures
import ../rules/fraction { Fraction }
import ../rules/report { Line }
import ../rules/sources { Source, Step, added_chances, sources_of }
import ../workbench
import ./wait_curve { WaitCurve }

pub view Explanation(line: Line) {
  live before = workbench.shifts.first_where(shift => shift.now == line)?.before.odds.chance

  <div class="halves">
    <div class="stack">
      <dl>
        <Exact
          label="Chance of 1 or more"
          number={line.odds.chance}
          rounded={figures.percent(line.odds.chance)}
        />
        <Exact
          label="Average count"
          number={line.odds.average}
          rounded={figures.decimal(line.odds.average)}
        />
      </dl>
      <Sources line={line}/>
      if line.odds.average_when_found() is some(count) {
        <p class="when-found muted">
          "A chest that has any holds {figures.decimal(count)} on average."
        </p>
      }
    </div>
    if line.odds.chance.is_zero() {
      <p class="alert warning">
        "{line.name.shown} never drops, because every way to it has a weight of 0."
      </p>
    } else {
      <WaitCurve line={line} before={@before else line.odds.chance} luck={workbench.luck}/>
    }
  </div>
}

view Exact(label: Str, number: Fraction, rounded: Str) {
  <div>
    <dt>{label}</dt>
    <dd class="rounded">{rounded}</dd>
    <dd class="exact">"exactly {number}"</dd>
  </div>
}

view Sources(line: Line) {
  live sources = sources_of(workbench.chest, line.name.key())
  live added = added_chances(@sources)

  <ul class="sources" aria-label="Where it comes from">
    for source in @sources {
      <li>
        <span class="route">{source.steps.map(step => step_text(step)).join(" › ")}</span>
        <b>{figures.percent(source.odds.chance)}</b>
      </li>
    }
  </ul>
  if @sources.size > 1 {
    <p class="combined">
      if @added == line.odds.chance {
        "No chest gets it from two of these places, so their chances simply add up."
      } else {
        "Adding these gives {figures.percent(@added)}, which is too high: a chest that gets it from several places counts only once."
      }
    </p>
  }
}

fn step_text(step: Step) -> Text {
  if step.share.is_one() and step.draws == 1 { return step.name }
  tries = if step.draws > 1 { " in each of {step.draws} draws" } else { "" }
  "{step.name} ({step.share}{tries})"
}
