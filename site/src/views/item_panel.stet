// A closer look at one item.
import widgets/tabs
import ../rules/report { Line }
import ../workbench
import ./chest_opener { ChestOpener }
import ./explanation { Explanation }
import ./item_icon { ItemIcon }
import ./target_finder { TargetFinder }

table Tool | label: Str {
  explain  | "Why this chance"
  target   | "Set a target"
  open     | "Open chests"
}

pub view ItemPanel(line: Line) {
  var tool = Tool.explain

  <section class="panel" aria-label="A closer look">
    <header>
      <tabs.Tabs
        id="tools"
        aria-label="Tools"
        items={Tool.all}
        selected={@tool}
        on.select={@tool = value}
      >
        view label(choice) { {choice.label} }
      </tabs.Tabs>
      <div class="item-choice">
        <ItemIcon name={line.name}/>
        <select
          aria-label="Item to look at"
          value={line.name.key()}
          on.change={workbench.study(value)}
        >
          for other in workbench.lines key other.name.key() {
            <option value={other.name.key()}>{other.name.shown}</option>
          }
        </select>
      </div>
    </header>
    <tabs.Panel id="tools" class="tool">
      match @tool {
        :explain => <Explanation line={line}/>
        :target => <TargetFinder line={line}/>
        :open => <ChestOpener line={line}/>
      }
    </tabs.Panel>
  </section>
}
