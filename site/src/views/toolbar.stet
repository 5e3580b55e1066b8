// The buttons that act on the whole outline.
import icons { Icon }
import uploads { FileButton }
import widgets/menus { Menu, MenuItem }
import ../rules/examples { Example }
import ../sharing
import ../workbench

pub view Toolbar() {
  <div class="row">
    <button
      class="ghost icon"
      aria-label="Undo"
      data-tip="Undo"
      disabled={not workbench.history.can_undo()}
      on.click={workbench.step_back()}
    >
      <Icon name={icons.undo_2}/>
    </button>
    <button
      class="ghost icon"
      aria-label="Redo"
      data-tip="Redo"
      disabled={not workbench.history.can_redo()}
      on.click={workbench.step_forward()}
    >
      <Icon name={icons.redo_2}/>
    </button>
    <Menu>
      view label() { <Icon name={icons.library}/>"Examples" }
      for example in Example.all {
        <MenuItem on.click={sharing.offer(example.outline())}>{example.title}</MenuItem>
      }
    </Menu>
    <FileButton
      aria-label="Open a file"
      accept=".json"
      multiple={false}
      on.files={for file in value { sharing.open_file(file) }}
    >
      <Icon name={icons.folder_open}/>"Open"
    </FileButton>
    <Menu>
      view label() { <Icon name={icons.share_2}/>"Share" }
      <MenuItem on.click={sharing.copy_link()}>"Copy a link"</MenuItem>
      <MenuItem on.click={sharing.download()}>"Download a file"</MenuItem>
    </Menu>
  </div>
}
