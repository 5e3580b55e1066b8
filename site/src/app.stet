import widgets/dialog
import widgets/shortcuts { Command }
import widgets/toasts
import widgets/tooltips
import ./views/chest_picture { ChestPicture }
import ./views/editor { Editor }
import ./views/toolbar { Toolbar }
import ./rescue
import ./workbench
import ./views/item_panel { ItemPanel }
import ./views/odds_panel { OddsPanel }
import ./views/outline_panel { OutlinePanel }
import ./views/steady_column { SteadyColumn }
import ./views/unreadable_note { UnreadableNote }

type Shortcut = undo | redo

view Page() {
  var listener = shortcuts.Listener()
  live commands = [
    Command { id: Shortcut.undo, label: "Undo", keys: "mod+z" },
    Command { id: Shortcut.redo, label: "Redo", keys: "mod+shift+z" },
  ]

  fn press(event: KeyEvent) {
    shortcut = @listener.press(event, @commands) else return
    match shortcut {
      :undo => workbench.step_back()
      :redo => workbench.step_forward()
    }
  }

  <div class="page" on.keydown={press(event)}>
    <header class="masthead">
      <span class="logo"><ChestPicture is_open={true}/></span>
      <hgroup>
        <h1>"Nested Treasure Odds"</h1>
        <p>"Nest your reward tables, and see how rare everything really is."</p>
      </hgroup>
      <Toolbar/>
    </header>
    if rescue.unreadable is some(saved) { <UnreadableNote saved={saved}/> }
    <main>
      <div class="editing">
        <OutlinePanel/>
        <Editor entry={workbench.selected} key={workbench.selected.id}/>
      </div>
      <SteadyColumn class="results">
        <OddsPanel/>
        if workbench.studied is some(line) { <ItemPanel line={line}/> }
      </SteadyColumn>
    </main>
    <dialog.ConfirmDialog/>
    <toasts.ToastList/>
    <tooltips.Tooltips/>
  </div>
}
