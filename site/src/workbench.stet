// The outline that's being worked on, its history, and what's chosen in it. The outline is saved in
// the browser at every change, and is the same in every tab.
import storage
import extra/undo { History }
import widgets/toasts
import ./rules/captions { caption_for, loss_between }
import ./rules/entry { Entry, Weight }
import ./rules/examples { Example }
import ./rules/outline { Edit, Outline }
import ./rules/report { Line, compare, report }
import ./rules/wait { Luck }

pub const saved_key = "outline"

live saved = storage.slot(
  saved_key,
  Example.hoard.outline(),
  to_text: Outline.to_json,
  on.outside_change: follow_other_tab(),
)

pub live is_save_unreadable = @saved.is_unreadable

pub var current: Outline = @saved.value
pub var luck = Luck.one_in_20
pub var history = History<Outline>.new(max_steps: 200)
var selected_id = 0

// The ids of the tables that are folded shut.
pub var folded: List<Int> = []

// The last entry to be selected that was an item.
pub var studied_id: Int? = none

// The outline as it was before the last step, and what that step did.
var previous: Outline? = none
pub var caption = ""
var pinned: Outline? = none

// The entry that has just been added, and is waiting to be named.
pub var newcomer: Int? = none

// All the weights that a slider passes through in one drag are a single step.
var is_sliding = false

pub live chest: Entry = @current.chest
pub live lines = report(@current, @luck)
pub live selected: Entry = @chest.find(@selected_id) else @chest

// The item that gets a closer look. It's the rarest one until someone chooses another.
pub live studied: Line? =
  line_of_entry(@studied_id) else @lines.min_by(line => line.odds.chance.to_float())

fn line_of_entry(id: Int?) -> Line? {
  entry = try @chest.find(try id)
  @lines.first_where(line => line.name.key() == entry.name.key())
}

// The outline that the current one is compared with.
pub live baseline: Outline? = if @is_pinned { @pinned } else { @previous }
pub live is_pinned = @pinned is not none
live baseline_lines = @baseline.map(earlier => report(earlier, @luck))
pub live shifts = compare(@baseline_lines else @lines, @lines)

// What the last step did to guarantees without being asked to.
pub live loss: Text? = if @previous is some(earlier) {
  loss_between(earlier, @current)
} else {
  none
}

// The table that new entries go into.
pub live open_table: Entry = if @selected.is_table() {
  @selected
} else {
  @chest.parent_of(@selected.id) else @chest
}

pub fn select(id: Int) {
  @selected_id = id
  if @selected.is_item() { @studied_id = id }
  @newcomer = none
  end_slide()
}

pub fn study(item: Str) {
  if @chest.listings(item).first() is some(listing) { select(listing.id) }
}

pub fn set_folded(take ids: List<Int>) { @folded = ids }

pub fn set_luck(chosen: Luck) { @luck = chosen }

pub fn toggle_pin() {
  @pinned = if @is_pinned { none } else { @previous }
}

// Makes an edit as one step, or says why it can't be made. Returns whether anything changed.
pub fn apply(change: Edit) -> ignorable Bool {
  next = attempt(change) else return false
  @history.record(@current)
  show(next, caption_for(change, @chest))
  true
}

pub fn slide(id: Int, weight: Weight) {
  if not @is_sliding {
    @is_sliding = apply(:set_weight(id, weight))
  } else if attempt(:set_weight(id, weight)) is some(next) {
    keep(next)
    @caption = caption_for(:set_weight(id, weight), @chest)
  }
}

pub fn end_slide() { @is_sliding = false }

pub fn add(entry: Entry) {
  id = @current.next_id()
  if not apply(:add(@open_table.id, entry)) { return }
  select(id)
  @newcomer = id
}

pub fn duplicate(id: Int) {
  twin = @current.next_id()
  if apply(:duplicate(id)) { select(twin) }
}

pub fn remove(id: Int) {
  parent = @chest.parent_of(id) else return
  if apply(:remove(id)) { select(parent.id) }
}

pub fn move(id: Int, parent: Int, before: Int? = none) {
  if apply(:move(id, parent, before)) { select(id) }
}

pub fn step_back() {
  var earlier = @current
  if @history.undo(edit earlier) { show(earlier, "Undid a change.") }
}

pub fn step_forward() {
  var later = @current
  if @history.redo(edit later) { show(later, "Redid a change.") }
}

pub fn load(outline: Outline) {
  @history.record(@current)
  keep(outline)
  start_afresh()
}

// Another tab's change is a step here too. Undo then never jumps over that tab's work, and can
// bring back whatever it replaced.
fn follow_other_tab() {
  if @saved.value == @current { return }
  @history.record(@current)
  @current = @saved.value
  start_afresh()
}

fn start_afresh() {
  @previous = none
  @pinned = none
  @studied_id = none
  @folded = []
  select(@chest.id)
}

fn keep(take outline: Outline) {
  @saved.set(outline)
  @current = outline
}

fn attempt(change: Edit) -> Outline? {
  next = @current.after(change) catch refusal {
    toasts.show(refusal.reason, kind: :warning, duration: 8s)
    return none
  }

  if next == @current { none } else { next }
}

fn show(take next: Outline, take what_happened: Text) {
  @previous = @current
  @caption = what_happened
  keep(next)
  @newcomer = none
  end_slide()
}
