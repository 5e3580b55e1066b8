// The table of each item's chance, average and wait.
import fields
import extra/data_table { column }
import ../rules/figures
import ../rules/report { Line }
import ../rules/wait { Luck }
import ../workbench
import ./item_icon { ItemIcon }

// What a row is sorted by. Its cells are drawn from the exact figures.
data Row { item: Text, chance: F64, average: F64, wait: F64 }
Row is fields.Fields

fn row_for(line: Line) -> Row {
  Row {
    item: line.name.key,
    chance: line.odds.chance.to_float(),
    average: line.odds.average.to_float(),
    wait: line.wait?.to_integer().to_float() else F64.max_value(),
  }
}

pub view OddsPanel() {
  live columns = [
    column("item", "Item"),
    column("chance", "Chance of 1 or more"),
    column("average", "Average count"),
    column("wait", "Chests to wait"),
  ]
  live rows = workbench.lines.map(line => row_for(line))
  live table = data_table.table(@rows, row => row.item, @columns, is_paged: false)

  <section class="panel odds" aria-label="Odds">
    <header>
      <h2>"What one chest gives"</h2>
      <LuckChoice/>
    </header>
    <data_table.Table
      table={@table}
      label="Odds for each item"
      class="figures"
      empty="There are no items yet. Add one to the outline to see its odds."
    >
      view cell(row, field) {
        if workbench.lines.first_where(it => it.name.key == row.item) is some(line) {
          <Cell line={line} field={field}/>
        }
      }
    </data_table.Table>
    <p class="footnote">
      "{workbench.luck.percent_served()}% of players have their first copy within the wait shown."
    </p>
  </section>
}

view LuckChoice() {
  <label class="luck">
    "Wait for"
    <select value={workbench.luck} on.change={workbench.set_luck(value)}>
      for luck in Luck.all { <option value={luck.name}>{luck.label}</option> }
    </select>
  </label>
}

view Cell(line: Line, field: Str) {
  match field {
    "item" => <span class="item">
      <ItemIcon name={line.name}/>
      <span class="name">{line.name.shown}</span>
      if line.listings > 1 { <small class="muted">"in {line.listings} places"</small> }
    </span>
    "chance" => <span class="measured">
      <b class="chance">{figures.percent(line.odds.chance)}</b>
      <span class="bar wide-only">
        <span style.width="{line.odds.chance.to_float() * 100.0}%"></span>
      </span>
    </span>
    "average" => <span class="average">{figures.decimal(line.odds.average)}</span>
    else => <b class="wait">{figures.wait(line.wait)}</b>
  }
}
