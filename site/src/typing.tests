// What becomes of text that's typed in the fields that edit the outline.
import json
import random
import test_tabs { BrowserTab, css, open_tab, wait }
import ./rules/entry { Entry }
import ./rules/examples { Example }
import ./rules/outline { Outline }
import ./steps { caption, choose, enter, figures_of, guarantees, open_phone, row_of }

with test_tabs

test "a field that's left for another entry is saved to the entry that it was typed for" {
  tab = open_tab("/")
  choose(tab, "Dragon egg")
  tab.type("Weight", "0")
  choose(tab, "Iron sword")
  tab.type("Name", "Steel sword")
  choose(tab, "Gold")
  expect figures_of(tab, "Dragon egg") == "0% 0 never"
  expect figures_of(tab, "Steel sword") == "42% 0.42 6" and tab.value("Name") == "Gold"
  expect caption(tab) == "Renamed Iron sword to Steel sword."
}

test "Ctrl+Z straight after Enter undoes a weight, and leaving the field changes nothing" {
  tab = open_tab("/")
  choose(tab, "Dragon egg")
  enter(tab, "Weight", "7")
  expect figures_of(tab, "Dragon egg") == "3.5% 0.035 85"
  tab.press("ctrl+z")
  expect tab.value("Weight") == "2.00" and figures_of(tab, "Dragon egg") == "2% 0.02 149"
  choose(tab, "Gold")
  expect figures_of(tab, "Dragon egg") == "2% 0.02 149" and tab.is_disabled("Undo")
  tab.click("Redo")
  choose(tab, "Dragon egg")
  expect tab.value("Weight") == "7.00" and figures_of(tab, "Dragon egg") == "3.5% 0.035 85"
}

test "Ctrl+Z straight after Enter undoes a whole name, or a guarantee" {
  tab = open_tab("/")
  choose(tab, "Dragon egg")
  enter(tab, "Name", "Wyrm")
  tab.press("ctrl+z")
  choose(tab, "Gold")
  expect figures_of(tab, "Dragon egg") == "2% 0.02 149"
  choose(tab, "Dragon egg")
  enter(tab, "Guarantee by chest", "50")
  expect figures_of(tab, "Dragon egg") == "2% 0.02 50"
  tab.press("ctrl+z")
  expect tab.value("Guarantee by chest") == "" and guarantees(tab) == ["was guaranteed by chest 50"]
  expect figures_of(tab, "Dragon egg") == "2% 0.02 149"
}

test "Ctrl+Z takes back a weight that hasn't been entered, and leaves the one that has" {
  tab = open_tab("/")
  choose(tab, "Dragon egg")
  enter(tab, "Weight", "7")
  tab.type("Weight", "9")
  tab.press("ctrl+z")
  choose(tab, "Gold")
  expect figures_of(tab, "Dragon egg") == "3.5% 0.035 85"
}

test "Ctrl+Z takes back a number that Enter refused, and then the last change" {
  tab = open_tab("/")
  choose(tab, "Dragon egg")
  for typed in ["7", "lots"] { enter(tab, "Weight", typed) }
  tab.press("ctrl+z")
  expect tab.value("Weight") == "7" and figures_of(tab, "Dragon egg") == "3.5% 0.035 85"
  tab.press("ctrl+z")
  expect tab.value("Weight") == "2.00" and tab.is_disabled("Undo")
}

test "Ctrl+Z undoes the last change once Enter has emptied a field of text that it refused" {
  tab = open_tab("/")
  choose(tab, "Dragon egg")
  enter(tab, "Weight", "7")
  enter(tab, "Guarantee by chest", "soon")
  tab.press("ctrl+z")
  expect tab.value("Guarantee by chest") == "" and figures_of(tab, "Dragon egg") == "2% 0.02 149"
}

test "Ctrl+Z takes back a paste, or the emptying of a field, as it does other typing" {
  tab = open_tab("/")
  choose(tab, "Dragon egg")
  enter(tab, "Name", "Wyrm")
  tab.paste("Name", "ling")
  tab.press("ctrl+z")
  expect tab.value("Name") == "Wyrm"
  tab.type("Name", "")
  tab.press("ctrl+z")
  expect tab.value("Name") == "Wyrm" and figures_of(tab, "Wyrm") == "2% 0.02 149"
}

test "Ctrl+Z in a new entry's name takes back the typing, and then the entry" {
  tab = open_tab("/")
  tab.click("Add item")
  tab.type("Name", "Opal")
  tab.press("ctrl+z")
  expect tab.value("Name") == "" and figures_of(tab, "New item") == "100% 1 1"
  tab.press("ctrl+z")
  expect tab.count(css(".entry")) == 16 and tab.is_disabled("Undo")
}

test "Ctrl+Z in the target's field takes back typing there, and no change to the outline" {
  tab = open_tab("/")
  choose(tab, "Dragon egg")
  enter(tab, "Weight", "7")
  tab.click("Set a target")
  tab.type("Target chance", "9")
  for _ in 0..3 { tab.press("ctrl+z") }
  expect tab.value("Target chance") == "4" and tab.is_focused("Target chance")
  expect tab.value("Weight") == "7" and figures_of(tab, "Dragon egg") == "3.5% 0.035 85"
}

fn drag_by_finger(tab: BrowserTab, entry: Str, home: Str) {
  // This scrolls to the far end of the drag, and leaves the focus where it is.
  tab.hover(row_of(home))
  tab.finger_down(row_of(entry), 10, 8)
  wait(1s)
  tab.finger_move(row_of(home), 10, 8)
  tab.finger_up()
  wait(100ms)
}

fn slide_to_the_end_by_finger(tab: BrowserTab) {
  slider = tab.bounding_box("Slide the weight")
  tab.finger_down("Slide the weight", slider.width / 2.0, slider.height / 2.0)
  tab.finger_move("Slide the weight", slider.width + 10.0, slider.height / 2.0)
  tab.finger_up()
}

test "a weight that's typed is saved before a finger moves another entry" {
  tab = open_phone(390, 844)
  tab.tap(row_of("Dragon egg"))
  tab.type("Weight", "7")
  drag_by_finger(tab, "Spell scroll", "Legendary")
  expect figures_of(tab, "Dragon egg") == "3.18% 0.0318 93"
  for figures in ["3.5% 0.035 85", "2% 0.02 149"] {
    tab.tap("Undo")
    expect figures_of(tab, "Dragon egg") == figures
  }
}

test "a weight that's typed doesn't come back once a finger has slid to another" {
  tab = open_phone(390, 844)
  tab.tap(row_of("Dragon egg"))
  tab.type("Weight", "7")
  slide_to_the_end_by_finger(tab)
  expect tab.value("Weight") == "1000.00"
  tab.tap(row_of("Gold"))
  expect figures_of(tab, "Dragon egg") == "4.99% 0.0499 59"
}

test "a finger that scrolls, or picks a name from the list, doesn't save half of a name" {
  tab = open_phone(390, 844)
  tab.tap(row_of("Oak shield"))
  tab.type("Name", "Drag")
  tab.finger_down(row_of("Legendary"), 10, 8)
  tab.finger_move(row_of("Legendary"), 10, -60)
  tab.finger_up()
  expect tab.is_focused("Name") and tab.is_disabled("Undo")
  tab.tap(css("[role=option]", text: "Dragon egg"))
  expect figures_of(tab, "Dragon egg") == "30% 0.3 9"
  tab.press("ctrl+z")
  expect tab.value("Name") == "Oak shield" and tab.is_disabled("Undo")
}

table Field | label: Str           | entry: Str {
  title     | "Name"               | "Dragon egg"
  fewest    | "Fewest copies"      | "Dragon egg"
  most      | "Most copies"        | "Dragon egg"
  weight    | "Weight"             | "Dragon egg"
  guarantee | "Guarantee by chest" | "Dragon egg"
  draws     | "Draws"              | "Supplies"
}

test "the tests of typing know of every field that's typed in" {
  tab = open_tab("/")
  for entry in ["Dragon egg", "Supplies"] {
    choose(tab, entry)
    known = Field.all.count(field => field.entry == entry or field == :title)
    expect tab.count(css(".editor input:not([type=range])")) == known
  }
}

// A valid value for the field, spelled as the page spells it.
fn text_for(field: Field, number: Int) -> Text {
  match field {
    :title => "Wyrm egg {number}"
    :weight => "{number}.00"
    else => "{number}"
  }
}

// What the saved outline has for that field.
fn saved_text(tab: BrowserTab, field: Field) -> Text {
  hoard = Example.hoard.outline()
  saved = tab.stored(:local, "outline") else hoard.to_json()

  // Reading an Outline gives its entries new ids, so the chest is read by itself too.
  (outline, chest) = (json.decode<Outline>(saved), json.decode<Entry>(saved))
  id = hoard.chest.all().first_where(it => it.name.shown == field.entry)?.id else panic("no entry")
  entry = chest.find(id) else return "deleted"
  match (field, entry.content) {
    (:title, _) => entry.name.shown
    (:weight, _) => "{entry.weight}"
    (:guarantee, _) => outline.deadlines.get(entry.name.key())?.with_commas() else ""
    (:fewest, :item(quantity)) => "{quantity.least}"
    (:most, :item(quantity)) => "{quantity.most}"
    else => "{entry.draws()}"
  }
}

type Move = type_anew | type_the_same | press_enter | leave | undo | redo | undo_in_target

// A field, as README.md describes it. `steps[at]` is the value in the outline.
data Model { steps: List<Text>, at: Int = 0, typed: Text? = none, taken_back: Text? = none }

fn Model.save(edit self) {
  @taken_back = none
  text = @typed.take() else return
  if text == @steps[@at] { return }
  @steps = @steps[..=@at] + [text]
  @at += 1
}

fn Model.undo(edit self) {
  if @typed is not none {
    @taken_back = @typed.take()
  } else if @at > 0 {
    @taken_back = none
    @at -= 1
  }
}

fn Model.redo(edit self) {
  if @taken_back is not none {
    @typed = @taken_back.take()
  } else if @typed is none and @at < @steps.size - 1 {
    @at += 1
  }
}

fn make(move: Move, tab: BrowserTab, field: Field, number: Int, edit model: Model) {
  match move {
    :type_anew | :type_the_same => {
      text = if move == :type_anew or model.at == 0 {
        text_for(field, number)
      } else {
        copy model.steps[model.at]
      }

      tab.type(field.label, text)
      model.typed = text
      model.taken_back = none
    }
    :press_enter => {
      tab.press("enter")
      model.save()
    }
    :leave | :undo_in_target => {
      tab.focus("Target chance")
      if move == :undo_in_target { tab.press("ctrl+z") }
      tab.focus(field.label)
      model.save()
    }
    :undo => {
      tab.press("ctrl+z")
      model.undo()
    }
    :redo => {
      tab.press("ctrl+shift+z")
      model.redo()
    }
  }
}

test "through any keys, a field shows what's typed or else what's saved, and no step is lost" {
  set_time_limit(120s)
  field = each(Field.all)
  tab = open_tab("/")
  tab.click("Set a target")
  choose(tab, field.entry)
  tab.focus(field.label)
  var model = Model { steps: [saved_text(tab, field)] }
  var dice = random.new(u64(Int(field)))
  moves = Move.all[..] + [Move.type_anew, :undo, :undo, :redo]
  for _ in 0..60 {
    make(moves[dice.below(moves.size)], tab, field, 4 + dice.below(16), edit model)
    expect saved_text(tab, field) == model.steps[model.at]
    expect tab.value(field.label) == (model.typed else model.steps[model.at])
    expect tab.is_enabled("Undo") == (model.at > 0)
  }
}

type Touch = use_weight | drag_another | drag_itself | slide | add | duplicate | delete

fn edit_by(touch: Touch, tab: BrowserTab, field: Field) {
  match touch {
    :use_weight => tab.tap(css("[aria-label$='for Legendary']"))
    :drag_another => drag_by_finger(tab, "Oak shield", "Rare finds")
    :drag_itself => drag_by_finger(tab, field.entry, "Rare finds")
    :slide => slide_to_the_end_by_finger(tab)
    :add => tab.tap("Add empty slot")
    :duplicate => tab.tap("Duplicate")
    :delete => tab.tap("Delete")
  }
}

test "whatever is typed in a field is a step of its own, before any edit by touch" {
  set_time_limit(120s)
  field = each(Field.all)
  tab = open_phone(390, 844)
  tab.tap("Set a target")

  // Supplies has a weight only in a table that picks.
  tab.tap(row_of("Supplies"))
  tab.type("Inside", "Main prize")
  (first, typed) = (saved_text(tab, field), text_for(field, 7))
  for touch in Touch.all {
    // A quick tap where Undo has just been would be dropped as half of a double tap.
    wait(1s)
    tab.tap(row_of(field.entry))
    tab.type(field.label, typed)
    edit_by(touch, tab, field)
    expected = if touch == :delete {
      "deleted"
    } else if touch == :slide and field == :weight {
      "1000.00"
    } else {
      typed
    }

    expect saved_text(tab, field) == expected
    if touch is :drag_itself | :slide { expect tab.value(field.label) == expected }
    for earlier in [typed, first] {
      tab.tap("Undo")
      expect saved_text(tab, field) == earlier
    }
  }
}
