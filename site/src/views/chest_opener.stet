// Opens sample chests, and sets what came out of them beside the exact odds.
import fields
import extra/data_table { column }
import ../rules/figures
import ../rules/report { Line }
import ../samples
import ../workbench
import ./chest_picture { ChestPicture }
import ./dry_run { DryRun }
import ./item_icon { ItemIcon }

pub view ChestOpener(line: Line) {
  <div class="stack">
    <div class="row">
      <button class="primary" on.click={samples.open(1)}>"Open a chest"</button>
      <button on.click={samples.open(1000)}>"Open 1,000"</button>
      <button disabled={line.wait is none} on.click={samples.hunt(line.name)}>
        "Open until it drops"
      </button>
      <button
        class="ghost end"
        disabled={samples.player.record.opened == 0}
        on.click={samples.clear()}
      >
        "Start over"
      </button>
    </div>
    <Stage/>
    if samples.player.record.opened > 0 {
      <DryRun line={line}/>
      <SampleTable/>
    }
  </div>
}

view Stage() {
  live opened = samples.player.record.opened

  <div class="stage">
    <div class="picture" key={@opened}><ChestPicture is_open={@opened > 0}/></div>
    <div>
      <p class="told" role="status" aria-busy={samples.open.running}>
        if @opened == 0 {
          "Try your luck. Samples never change the calculated odds."
        } else {
          <b>{samples.verdict}</b>
          " Chest {@opened.with_commas()} {if samples.latest.is_empty() { "was empty." } else { "held:" }}"
        }
      </p>
      <ul class="prizes" class.settled={not samples.open.running} key={@opened}>
        for _, prize in samples.latest {
          <li>
            <ItemIcon name={prize.name}/>"{prize.name.shown} ×{prize.copies.with_commas()}"
            if prize.is_added { " "<small class="added">"added by guarantee"</small> }
          </li>
        }
      </ul>
    </div>
  </div>
}

data Row { item: Text }
Row is fields.Fields

view SampleTable() {
  live columns = [
    column("item", "Item", sortable: false),
    column("rate", "Chests that had it", numeric: true, has_data: false),
    column("chance", "Calculated chance", numeric: true, has_data: false),
    column("copies", "Copies per chest", numeric: true, has_data: false),
    column("average", "Calculated average", numeric: true, has_data: false),
  ]
  live rows = workbench.lines.map(line => Row { item: line.name.key() })
  live table = data_table.table(@rows, row => row.item, @columns)

  <data_table.Table
    table={@table}
    label="Samples beside the calculated odds"
    cards={false}
    class="figures"
  >
    view cell(row, field) {
      if workbench.lines.first_where(it => it.name.key() == row.item) is some(line) {
        <Cell line={line} field={field}/>
      }
    }
  </data_table.Table>
  if @table.page_count > 1 { <data_table.Footer table={@table}/> }
}

view Cell(line: Line, field: Str) {
  live kind = if line.guarantee is none { "" } else { "long run " }

  match field {
    "item" => <span><ItemIcon name={line.name}/>" {line.name.shown}"</span>
    "rate" => <b class="rate">{figures.percent(samples.player.record.rate(line.name.key()))}</b>
    "chance" => <span class="muted">"{@kind}{figures.percent(line.long_run_chance())}"</span>
    "copies" => <b class="copies">
      {figures.decimal(samples.player.record.average(line.name.key()))}
    </b>
    else => <span class="muted">"{@kind}{figures.decimal(line.long_run_average())}"</span>
  }
}
