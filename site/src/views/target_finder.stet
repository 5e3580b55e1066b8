// Asks for a target chance, and shows the weight that each entry above the item would need.
import ../rules/entry { Entry, Weight }
import ../rules/figures
import ../rules/fraction { Fraction, ratio }
import ../rules/long_run { long_run_chance }
import ../rules/report { Line }
import ../rules/target { Target, levers_for, solve }
import ../rules/wait { chests_needed_by }
import ../workbench

var typed = "4"
var is_for_long_run = false
live wanted = read_target(@typed)

fn read_target(text: Str) -> Fraction? {
  chance = try figures.read_percent(text)
  if chance.is_zero() or ratio(1, 1).is_below(chance) { none } else { chance }
}

pub view TargetFinder(line: Line) {
  live listings = workbench.chest.listings(line.name.key())
  live chosen = @listings.first_where(it => it.id == workbench.studied_id) else @listings.first()
  live counted = if @is_for_long_run { line.guarantee } else { none }

  listing = @chosen else return

  <div class="halves">
    <div class="stack">
      <label>
        "Target chance of 1 or more"
        <span class="input">
          <input aria-label="Target chance" inputmode="decimal" value={edit @typed}/>
          <span>"%"</span>
        </span>
      </label>
      if line.guarantee is not none {
        <div class="segmented" role="group" aria-label="Which chance the target is for">
          <button aria-pressed={not @is_for_long_run} on.click={@is_for_long_run = false}>
            "Rolled chance"
          </button>
          <button aria-pressed={@is_for_long_run} on.click={@is_for_long_run = true}>
            "Long-run chance"
          </button>
        </div>
      }
      if @listings.size > 1 {
        <label>
          "Listing to change"
          <select value={listing.id} on.change={workbench.select(value)}>
            for other in @listings {
              <option value={other.id}>{workbench.chest.address_of(other.id)}</option>
            }
          </select>
        </label>
      }
      <p class="aim" role="status">
        if @wanted is some(chance) {
          if @counted is some(guarantee) {
            "{line.name.shown} is at {figures.percent(guarantee.long_run.chance)} in the long run now. The guarantee alone gives {figures.careful_percent(ratio(1, guarantee.deadline))}."
          } else {
            "{line.name.shown} is at {figures.percent(line.odds.chance)} now. At {figures.percent(chance)}, the wait would be {wait_at(chance, line)}."
          }
        } else {
          <span class="danger">"Type a percentage above 0 and up to 100, such as 2.5."</span>
        }
      </p>
    </div>
    if @wanted is some(chance) {
      <Levers
        listing={listing}
        line={line}
        target={Target { chance, deadline: @counted?.deadline }}
      />
    }
  </div>
}

fn wait_at(rolled: Fraction, line: Line) -> Text {
  figures.chests(chests_needed_by(rolled, workbench.luck, line.guarantee?.deadline))
}

// The kind of chance that the target is for, of an item with that rolled chance.
fn chance_text(rolled: Fraction, target: Target) -> Text {
  deadline = target.deadline else return figures.careful_percent(rolled)
  "{figures.careful_percent(long_run_chance(rolled, deadline))} in the long run"
}

view Levers(listing: Entry, line: Line, target: Target) {
  live levers = levers_for(workbench.chest, listing.id)

  if @levers.is_empty() {
    <p class="alert">"No weight affects this entry. Move it into a table that picks or draws."</p>
  } else {
    <div>
      <p class="muted">"Change any one of these weights:"</p>
      <ul>
        for lever in @levers {
          <Lever lever={lever} listing={listing} line={line} target={target}/>
        }
      </ul>
    </div>
  }
}

// An only child gives the same chance at any weight above 0, so an answer is in use if its chance
// is the one that the item has `now`.
view Lever(lever: Entry, listing: Entry, line: Line, target: Target) {
  live now = line.odds.chance
  live answer = solve(workbench.current, lever.id, listing.name.key(), target)

  fn use_weight(weight: Weight) {
    workbench.select(listing.id)
    workbench.apply(:set_weight(lever.id, weight))
  }

  <li>
    <div>
      <b class="lever">{lever.name.shown}</b>
      <small class="answer">
        match @answer {
          :found(_, chance)
            if chance
              == @now => "Weight {figures.weight(lever.weight)} already comes closest, with {chance_text(chance, target)}."
          :found(
            weight, chance,
          ) => "Weight {figures.weight(lever.weight)} → {figures.weight(weight)} gives {chance_text(chance, target)}."
          :too_high(limit)
            | :too_low(
              limit
            ) => "Out of reach: this weight alone stops at {chance_text(limit, target)}."
          :no_effect => "Every weight gives the same chance."
        }
      </small>
      if @answer is :found(_, chance) {
        <small class="real-wait muted">"Wait at that weight: {wait_at(chance, line)}"</small>
      }
    </div>
    if @answer is :found(weight, chance) {
      if chance == @now {
        <span class="badge success">"In use"</span>
      } else {
        <button
          aria-label="Use {figures.weight(weight)} for {lever.name.shown}"
          on.click={use_weight(weight)}
        >
          "Use {figures.weight(weight)}"
        </button>
      }
    }
  </li>
}
