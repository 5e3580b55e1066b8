// Says in a sentence what an edit does.
import ./entry { Entry }
import ./figures
import ./outline { Edit, Outline }

// `chest` is as it was before the edit.
pub fn caption_for(change: Edit, chest: Entry) -> Text {
  match change {
    :rename(id, name) => "Renamed {name_of(chest, id)} to {name.shown}."
    :set_weight(id, weight) => "Set the weight of {name_of(chest, id)} to {figures.weight(weight)}."
    :set_quantity(id, quantity) => "Set {name_of(chest, id)} to {figures.quantity(quantity)}."
    :set_rule(id, rule) => "Set {name_of(chest, id)} to {rule.label()}."
    :set_guarantee(id, some(deadline)) =>
      "Guaranteed {name_of(chest, id)} by chest {deadline.with_commas()}."
    :set_guarantee(id, none) => "Removed the guarantee on {name_of(chest, id)}."
    :add(parent, entry) => "Added {entry.name.shown} to {name_of(chest, parent)}."
    :duplicate(id) => "Duplicated {name_of(chest, id)}."
    :remove(id) => "Deleted {name_of(chest, id)}."
    :move(id, parent, _) => {
      where_to = if chest.parent_of(id)?.id == parent { "within" } else { "into" }
      "Moved {name_of(chest, id)} {where_to} {name_of(chest, parent)}."
    }
  }
}

// Says which guarantees went with their items' last listings, if any did.
pub fn loss_between(before: Outline, now: Outline) -> Text? {
  lost = before.guarantees_lost_in(now).map(it => it.name.shown)
  match lost {
    [] => none
    [name] => "The guarantee on {name} has gone with its last listing."
    else => "The guarantees on {lost.join(", ")} have gone with their last listings."
  }
}

fn name_of(chest: Entry, id: Int) -> Text { chest.find(id)?.name.shown else "an entry" }
