// Says which change the table of odds is showing the effects of.
import icons { Icon }
import ../rules/examples { suggested_move }
import ../rules/report { summary }
import ../workbench

pub view ChangeNote() {
  live suggestion = suggested_move(workbench.current)

  <div class="change-note">
    <Icon name={icons.arrow_left_right}/>
    <p role="status">
      if workbench.baseline is none {
        "Move or change an entry, and see what it does to every item's wait."
      } else {
        <b>
          if workbench.is_pinned { "Since the pinned outline:" } else { {workbench.caption} }
        </b>
        " {summary(workbench.shifts)}"
        if workbench.loss is some(loss) { " "<strong class="loss">{loss}</strong> }
      }
    </p>
    if workbench.baseline is not none {
      <button
        class="small"
        aria-pressed={workbench.is_pinned}
        data-tip="Keep comparing with the same earlier outline through several changes"
        on.click={workbench.toggle_pin()}
      >
        <Icon name={icons.pin}/>"Pin “before”"
      </button>
    } else if @suggestion is some((entry, home)) {
      <button class="small primary" on.click={workbench.move(entry.id, home.id)}>
        "Move {entry.name.shown} into {home.name.shown}"
      </button>
    }
  </div>
}
