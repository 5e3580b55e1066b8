// The table of each item's chance, average and wait.
import fields
import extra/data_table { column }
import ../rules/figures
import ../rules/fraction { Fraction }
import ./change_note { ChangeNote }
import ../rules/report { Line, GuaranteeEffect, Shift }
import ../rules/wait { Luck }
import ../workbench
import ./item_icon { ItemIcon }

// What a row is sorted by. Its cells are drawn from the exact figures.
data Row { item: Text, chance: F64, average: F64, wait: F64, change: F64 }
Row is fields.Fields

fn row_for(shift: Shift) -> Row {
  line = shift.now
  Row {
    item: line.name.key(),
    chance: line.odds.chance.to_float(),
    average: line.odds.average.to_float(),
    wait: figures.wait_as_float(line.wait),
    change: if shift.trend() == :shorter { -shift.size() } else { shift.size() },
  }
}

pub view OddsPanel() {
  live columns = [
    column("item", "Item"),
    column("chance", "Chance of 1 or more"),
    column("average", "Average count"),
    column("wait", "Chests to wait"),
    column("change", "Change in wait"),
  ]
  live rows = workbench.shifts.map(shift => row_for(shift))
  live table = data_table.table(@rows, row => row.item, @columns)

  <section class="panel odds" aria-label="Odds">
    <header>
      <h2>"What one chest gives"</h2>
      <LuckChoice/>
    </header>
    <ChangeNote/>
    <data_table.Table
      table={@table}
      label="Odds for each item"
      cards={false}
      class="figures"
      empty="There are no items yet. Add one to the outline to see its odds."
    >
      view cell(row, field) {
        if workbench.shifts.first_where(it => it.now.name.key() == row.item) is some(shift) {
          <Cell shift={shift} field={field}/>
        }
      }
    </data_table.Table>
    if @table.page_count > 1 {
      <div class="pages"><data_table.Footer table={@table}/></div>
    }
    <p class="footnote">
      "{workbench.luck.percent_served()}% of players have their first copy within the wait shown."
      if not workbench.current.deadlines.is_empty() {
        " Averages are as rolled. A long-run chance also counts the chests where a guarantee adds a copy."
      }
    </p>
  </section>
}

view LuckChoice() {
  <label class="luck">
    "Wait for"
    <select value={workbench.luck} on.change={workbench.set_luck(value)}>
      for luck in Luck.all { <option value={luck.name}>{luck.label}</option> }
    </select>
  </label>
}

view Cell(shift: Shift, field: Str) {
  match field {
    "item" => {
      <ItemCell line={shift.now}/>
      <GuaranteeNote before={shift.before.guarantee} now={shift.now.guarantee}/>
    }
    "chance" => {
      <ChanceCell
        before={shift.before.odds.chance}
        now={shift.now.odds.chance}
        is_guaranteed={shift.now.guarantee is not none}
      />
      if shift.now.guarantee is not none { <LongRunNote shift={shift}/> }
    }
    "average" => <span class="average">{figures.decimal(shift.now.odds.average)}</span>
    "wait" => <WaitCell shift={shift}/>
    else => if workbench.baseline is none {
      <span class="muted">"–"</span>
    } else {
      <ChangeCell shift={shift}/>
    }
  }
}

view ItemCell(line: Line) {
  <button
    class="plain item row-link"
    aria-label="Look at {line.name.shown}"
    class.studied={workbench.studied?.name == line.name}
    disabled={line.listings == 0}
    on.click={workbench.study(line.name.key())}
  >
    <ItemIcon name={line.name}/>
    <span class="name">{line.name.shown}</span>
  </button>
  if line.listings > 1 {
    " "<small class="places muted">"in {line.listings} places"</small>
  }
  if line.listings == 0 { " "<small class="places muted">"removed"</small> }
}

view GuaranteeNote(before: GuaranteeEffect?, now: GuaranteeEffect?) {
  live was = before?.deadline

  if now is some(guarantee) {
    <small class="note guarantee">
      "guaranteed by chest "
      if @was is some(earlier) and earlier != guarantee.deadline {
        <span class="muted">"{earlier.with_commas()} → "</span>
      }
      <b>{guarantee.deadline.with_commas()}</b>
    </small>
  } else if @was is some(earlier) {
    <small class="note guarantee muted">"was guaranteed by chest {earlier.with_commas()}"</small>
  }
}

view LongRunNote(shift: Shift) {
  live was = figures.percent(shift.before.long_run_chance())
  live chance = figures.percent(shift.now.long_run_chance())

  <small class="note long-run">
    "long run "
    if @was != @chance { <span class="muted">"{@was} → "</span> }
    <b>{@chance}</b>
  </small>
}

view ChanceCell(before: Fraction, now: Fraction, is_guaranteed: Bool) {
  <span class="measured">
    if is_guaranteed { <small>"rolled "</small> }
    if before != now {
      <small class="muted"><span class="old-chance">{figures.percent(before)}</span>" →"</small>
    }
    <b class="chance">{figures.percent(now)}</b>
    <span class="bar"><span style.width="{now.to_float() * 100.0}%"></span></span>
  </span>
}

view WaitCell(shift: Shift) {
  <span class="measured">
    if shift.trend() != :same {
      <small class="muted">
        <span class="old-wait">{figures.wait(shift.before.wait)}</span>" →"
      </small>
    }
    <b class="wait">{figures.wait(shift.now.wait)}</b>
  </span>
  if shift.now.guarantee?.shortens_wait == false {
    <small class="note unhelped muted">"guarantee doesn't shorten it"</small>
  }
}

view ChangeCell(shift: Shift) {
  <span class="measured {shift.trend().name}">
    {shift.in_words()}
    <span class="swing"><span style.width="{shift.size() * 50.0}%"></span></span>
  </span>
}
