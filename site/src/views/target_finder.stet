// Asks for a target chance, and shows the weight that each entry above the item would need.
import ../rules/entry { Entry, Weight }
import ../rules/figures
import ../rules/fraction { Fraction, ratio }
import ../rules/report { Line }
import ../rules/target { levers_for, solve }
import ../rules/wait { chests_needed }
import ../workbench

var typed = "4"
live wanted = read_target(@typed)

fn read_target(text: Str) -> Fraction? {
  chance = try figures.read_percent(text)
  if chance.is_zero() or ratio(1, 1).is_below(chance) { none } else { chance }
}

pub view TargetFinder(line: Line) {
  live listings = workbench.chest.listings(line.name.key())
  live chosen = @listings.first_where(it => it.id == workbench.studied_id) else @listings.first()

  listing = @chosen else return

  <div class="halves">
    <div class="stack">
      <label>
        "Target chance of 1 or more"
        <span class="input">
          <input aria-label="Target chance" inputmode="decimal" value={edit @typed}/>
          <span>"%"</span>
        </span>
      </label>
      if @listings.size > 1 {
        <label>
          "Listing to change"
          <select value={listing.id} on.change={workbench.select(value)}>
            for other in @listings {
              <option value={other.id}>{workbench.chest.address_of(other.id)}</option>
            }
          </select>
        </label>
      }
      <p class="aim" role="status">
        if @wanted is some(chance) {
          "{line.name.shown} is at {figures.percent(line.odds.chance)} now. At {figures.percent(chance)}, the wait would be {figures.chests(chests_needed(chance, workbench.luck))}."
        } else {
          <span class="danger">"Type a percentage above 0 and up to 100, such as 2.5."</span>
        }
      </p>
    </div>
    if @wanted is some(chance) {
      <Levers listing={listing} now={line.odds.chance} target={chance}/>
    }
  </div>
}

view Levers(listing: Entry, now: Fraction, target: Fraction) {
  live levers = levers_for(workbench.chest, listing.id)

  if @levers.is_empty() {
    <p class="alert">"No weight affects this entry. Move it into a table that picks or draws."</p>
  } else {
    <div>
      <p class="muted">"Change any one of these weights:"</p>
      <ul>
        for lever in @levers {
          <Lever lever={lever} listing={listing} now={now} target={target}/>
        }
      </ul>
    </div>
  }
}

// An only child gives the same chance at any weight above 0, so an answer is in use if its chance
// is the one that the item has `now`.
view Lever(lever: Entry, listing: Entry, now: Fraction, target: Fraction) {
  live answer = solve(workbench.current, lever.id, listing.name.key(), target)

  fn use_weight(weight: Weight) {
    workbench.select(listing.id)
    workbench.apply(:set_weight(lever.id, weight))
  }

  <li>
    <div>
      <b class="lever">{lever.name.shown}</b>
      <small class="answer">
        match @answer {
          :found(_, chance)
            if chance
              == now => "Weight {figures.weight(lever.weight)} already comes closest, with {figures.careful_percent(chance)}."
          :found(
            weight, chance,
          ) => "Weight {figures.weight(lever.weight)} → {figures.weight(weight)} gives {figures.careful_percent(chance)}."
          :too_high(limit)
            | :too_low(
              limit
            ) => "Out of reach: this weight alone stops at {figures.careful_percent(limit)}."
          :no_effect => "Every weight gives the same chance."
        }
      </small>
    </div>
    if @answer is :found(weight, chance) {
      if chance == now {
        <span class="badge success">"In use"</span>
      } else {
        <button
          aria-label="Use {figures.weight(weight)} for {lever.name.shown}"
          on.click={use_weight(weight)}
        >
          "Use {figures.weight(weight)}"
        </button>
      }
    }
  </li>
}
