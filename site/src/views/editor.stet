// The fields of the entry that's selected in the outline.
import icons { Icon }
import widgets/combobox { Combobox }
import widgets/toasts
import ../rules/entry { Draws, Entry, Quantity, Rule, Weight }
import ../rules/guarantee { max_deadline, read_deadline }
import ../rules/name { Name, max_name_length }
import ../typing
import ../workbench

// The slider's stops are spaced by ratio, since that's what a weight means.
const stops: List<Weight> = [
  0, 0.01, 0.02, 0.05, 0.1, 0.2, 0.3, 0.5, 0.75, 1, 1.5, 2, 3, 4, 5, 6, 8, 10, 12, 15, 20, 25, 30,
  40, 50, 70, 100, 150, 200, 300, 500, 1000,
]

pub view Editor(entry: Entry) {
  live home = workbench.chest.parent_of(entry.id)

  <section
    class="panel editor"
    aria-label="Selected entry"
    on.focusin={typing.start_over()}
    on.keydown={typing.press(event)}
    on.beforeinput={typing.before_input(event)}
    on.input={typing.after_input(event)}
    on.change={typing.after_change(event)}
  >
    if entry.content is not :nothing { <NameField entry={entry}/> }
    match entry.content {
      :item(quantity) => <QuantityFields id={entry.id} quantity={quantity}/>
      :branch(rule, _) => <RuleFields id={entry.id} rule={rule}/>
      :nothing => <p class="whole muted">
        "An empty slot takes its share of the picks, and gives nothing."
      </p>
    }
    if @home is some(parent) {
      if parent.is_weighted() {
        <WeightFields id={entry.id} weight={entry.weight}/>
      } else {
        <p class="whole muted">"{parent.name.shown} gives everything, so this needs no weight."</p>
      }
      if entry.is_item() { <GuaranteeFields entry={entry}/> }
      <PlaceFields entry={entry} parent={parent.id}/>
    } else {
      <p class="whole muted">
        "This is the chest itself. Select an entry above to edit or move it."
      </p>
    }
  </section>
}

view NameField(entry: Entry) {
  // A Combobox shows only the text that it's given, so what's being typed is kept here, to show it
  // and to look for names like it. Undoing that typing is left to typing.stet, as in any field.
  var draft: Text? = if workbench.newcomer == entry.id { "" } else { none }
  live others = if entry.is_item() { other_items(entry.name, @draft else "") } else { [] }

  // A table is offered no names, and a note that said so would cover its buttons on a phone.
  live no_others: Text? = if entry.is_item() { none } else { "" }

  // An undo can change the name while this field has the focus.
  task drop_old_draft {
    restart on entry.name

    if workbench.newcomer != entry.id { @draft = none }
  }

  fn rename(typed: Str) {
    if Name.read(typed) is some(name) {
      workbench.apply(:rename(entry.id, name))
    } else {
      toasts.show("A name needs 1 to {max_name_length} characters.", kind: :warning)
    }

    @draft = none
  }

  <label class="naming">
    "Name"
    <Combobox
      text={@draft else entry.name.shown}
      options={@others}
      no_options={@no_others}
      placeholder={entry.name.shown}
      autofocus={workbench.newcomer == entry.id}
      on.input={@draft = value}
      on.pick={rename(value)}
      on.change={if copy @draft is some(typed) { rename(typed) }}
      on.blur={@draft = none}
    >
      view row(name) { {name} }
    </Combobox>
  </label>
}

// Offering the items that are already listed keeps a typo from splitting one item into two.
fn other_items(own: Name, typed: Str) -> List<Text> {
  wanted = Name.read(typed)?.key() else ""
  names = workbench.chest.item_names()
  names
    .filter(name => name.key() != own.key() and name.key().contains(wanted))
    .map(name => name.shown)
}

view QuantityFields(id: Int, quantity: Quantity) {
  fn set(changed: Quantity) { workbench.apply(:set_quantity(id, changed)) }

  <div class="pair">
    <label>
      "Fewest copies"
      <input
        inputmode="numeric"
        value={quantity.least}
        on.change={set(quantity.with_least(value))}
      />
    </label>
    <label>
      "Most copies"
      <input inputmode="numeric" value={quantity.most} on.change={set(quantity.with_most(value))}/>
    </label>
  </div>
}

view RuleFields(id: Int, rule: Rule) {
  live draws: Draws = if rule is :draw(count) { count } else { workbench.current.first_draws(id) }
  live choices = [
    ("Pick one", Rule.pick_one),
    ("Give all", Rule.give_all),
    ("Draw", Rule.draw(@draws)),
  ]

  fn set(changed: Rule) { workbench.apply(:set_rule(id, changed)) }

  <div class="segmented" role="group" aria-label="What this table does">
    for (label, choice) in @choices key label {
      <button aria-pressed={choice == rule} on.click={set(choice)}>{label}</button>
    }
  </div>
  if rule is :draw(_) {
    <div class="whole line">
      <label>
        "Draws" <input inputmode="numeric" value={@draws} on.change={set(:draw(value))}/>
      </label>
      <small class="muted">"Each is a fresh pick, so an entry can repeat."</small>
    </div>
  }
}

view WeightFields(id: Int, weight: Weight) {
  live stop: Int = stops.find_last_where(it => it <= weight) else 0

  <div class="whole line">
    <label>
      "Weight"
      <input
        inputmode="decimal"
        value={weight}
        on.change={workbench.apply(:set_weight(id, value))}
      />
    </label>
    <input
      type="range"
      aria-label="Slide the weight"
      aria-valuetext="{weight}"
      min="0"
      max={stops.size - 1}
      value={@stop}
      on.pointerdown={await typing.save_field()}
      on.input={workbench.slide(id, stops[value])}
      on.change={workbench.end_slide()}
      on.blur={workbench.end_slide()}
    />
  </div>
}

view GuaranteeFields(entry: Entry) {
  live deadline = workbench.current.deadlines.get(entry.name.key())
  live shown: Text = @deadline?.with_commas() else ""

  fn remove() { workbench.apply(:set_guarantee(entry.id, none)) }

  fn set(typed: Str) {
    if typed.is_blank() {
      remove()
    } else if read_deadline(typed) is some(chosen) {
      workbench.apply(:set_guarantee(entry.id, chosen))
    } else {
      toasts.show(
        "A guarantee needs a whole number of chests, from 1 to {max_deadline.with_commas()}.",
        kind: :warning,
      )
    }
  }

  <div class="whole line">
    <label class="guarantee">
      "Guarantee by chest"
      <input inputmode="numeric" placeholder="none" value={@shown} on.change={set(value)}/>
    </label>
    if @deadline is none {
      <small class="muted">"A pity timer for this item."</small>
    } else {
      <button class="ghost small" aria-label="Remove the guarantee" on.click={remove()}>
        "Remove"
      </button>
    }
  </div>
}

view PlaceFields(entry: Entry, parent: Int) {
  live homes = workbench.chest.all().filter(other => other.is_table() and not entry.holds(other.id))

  <div class="whole line">
    <label class="place">
      "Inside"
      <select value={parent} on.change={workbench.move(entry.id, value)}>
        for home in @homes {
          <option value={home.id}>{workbench.chest.address_of(home.id)}</option>
        }
      </select>
    </label>
    <button
      class="icon"
      aria-label="Duplicate"
      data-tip="Duplicate"
      on.click={workbench.duplicate(entry.id)}
    >
      <Icon name={icons.copy_icon}/>
    </button>
    <button
      class="icon"
      aria-label="Delete"
      data-tip="Delete"
      on.click={workbench.remove(entry.id)}
    >
      <Icon name={icons.trash_2}/>
    </button>
  </div>
}
