// The outline, drawn as a tree.
import icons { Drawing, Icon }
import extra/tree_view
import extra/tree_view/movable
import extra/viewers/trees
import ../rules/build
import ../rules/entry { Entry, Rule }
import ../rules/figures
import ../typing
import ../workbench
import ./item_icon { ItemIcon }

pub view OutlinePanel() {
  live rows = trees.from_items([tree_item(workbench.chest)])
  live selected = "{workbench.selected.id}"
  live tables = workbench.chest.all().filter(entry => entry.is_table()).map(entry => entry.id)
  live open = @tables.filter(id => not workbench.folded.has(id)).map(id => "{id}")
  live tree = tree_view.tree(
    @rows,
    selected: @selected,
    open: @open,
    selects_branches: true,
    on.select: workbench.select(id_of(value)),
    on.open: workbench.set_folded(@tables.filter(id => not value.has("{id}"))),
  )

  <section class="panel outline" aria-label="Reward tables">
    <header><h2>"Reward tables"</h2><AddButtons/></header>
    <p class="captions">
      <span>"Drag an entry to move it"</span>
      <span class="weight">"Weight"</span>
      <span class="share">"Per pick"</span>
    </p>
    <movable.Movable tree={@tree} label="Outline" class="rows" on.move={await drop(value)}>
      view text(row) { <EntryRow id={id_of(row.id)}/> }
    </movable.Movable>
  </section>
}

// An entry that's dropped outside the chest goes at the end of it.
fn drop(move: movable.Move) {
  await typing.save_field()
  parent = move.parent.map(id => id_of(id)) else workbench.chest.id
  workbench.move(id_of(move.id), parent, before: move.before.map(id => id_of(id)))
}

view AddButtons() {
  live tip = "Add to {workbench.open_table.name.shown}"

  fn add_item() {
    workbench.add(build.item(workbench.chest.unused_name("New item")))
  }

  fn add_table() {
    workbench.add(build.branch(workbench.chest.unused_name("New table"), 1, :pick_one, []))
  }

  <div class="row">
    <button class="small" aria-label="Add item" data-tip={@tip} on.click={add_item()}>
      <Icon name={icons.plus}/>"Item"
    </button>
    <button class="small" aria-label="Add table" data-tip={@tip} on.click={add_table()}>
      <Icon name={icons.plus}/>"Table"
    </button>
    <button
      class="small"
      aria-label="Add empty slot"
      data-tip={@tip}
      on.click={workbench.add(build.nothing())}
    >
      <Icon name={icons.plus}/>"Empty slot"
    </button>
  </div>
}

view EntryRow(id: Int) {
  live found = workbench.chest.find(id)
  live parent = workbench.chest.parent_of(id)

  entry = @found else return

  <span
    class="entry"
    class.studied={entry.is_item() and entry.name.key() == workbench.studied?.name.key()}
  >
    <Title entry={entry}/>
    if @parent is some(parent) {
      <span class="weight">
        if parent.is_weighted() { {figures.weight(entry.weight)} }
      </span>
      <span class="share">
        if parent.is_weighted() { {figures.percent(parent.share_of(entry))} } else { "always" }
      </span>
    }
  </span>
}

view Title(entry: Entry) {
  match entry.content {
    :item(quantity) => {
      <ItemIcon name={entry.name}/>
      <span class="name">{entry.name.shown}</span>
      if quantity.most > 1 { <small>{figures.quantity(quantity)}</small> }
    }
    :nothing => {
      <span class="mark muted"><Icon name={icons.circle_dashed}/></span>
      <i class="name muted">{entry.name.shown}</i>
    }
    :branch(rule, children) => {
      <span class="mark"><Icon name={rule_icon(rule)}/></span>
      <b class="name">{entry.name.shown}</b>
      <small class="rule">{rule.label()}</small>
      if children.is_empty() { <small>"empty"</small> }
    }
  }
}

table rule_icon(rule: Rule) -> Drawing {
  :pick_one => icons.split
  :give_all => icons.layers
  :draw(_)  => icons.dices
}

fn tree_item(entry: Entry) -> trees.Item {
  trees.Item {
    id: "{entry.id}",
    label: entry.name.shown,
    children: entry.children().map(child => tree_item(child)),
    is_branch: entry.is_table(),
    starts_open: true,
  }
}

fn id_of(row_id: Str) -> Int { row_id.to_int() else panic("a row's id is its entry's") }
