// The buttons that act on the whole outline.
import icons { Icon }
import ../workbench

pub view Toolbar() {
  <div class="row">
    <button
      class="ghost icon"
      aria-label="Undo"
      data-tip="Undo"
      disabled={not workbench.history.can_undo()}
      on.click={workbench.step_back()}
    >
      <Icon name={icons.undo_2}/>
    </button>
    <button
      class="ghost icon"
      aria-label="Redo"
      data-tip="Redo"
      disabled={not workbench.history.can_redo()}
      on.click={workbench.step_forward()}
    >
      <Icon name={icons.redo_2}/>
    </button>
  </div>
}
