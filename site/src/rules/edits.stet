// The edits that can be made to an outline.
part of outline

pub type Edit =
  | rename(id: Int, name: Name)
  | set_weight(id: Int, weight: Weight)
  | set_quantity(id: Int, quantity: Quantity)
  | set_rule(id: Int, rule: Rule)
  | set_guarantee(id: Int, deadline: Deadline?)
  | add(parent: Int, entry: Entry)
  | duplicate(id: Int)
  | remove(id: Int)
  | move(id: Int, parent: Int, before: Int?)

pub fn Outline.after(self, change: Edit) -> Outline fails Refusal {
  claim if change is :move(id, parent, _) and succeeds { is_move(@chest, result.chest, id, parent) }

  // A move that makes sense is refused only if its outcome would pass a limit.
  claim if change is :move(id, parent, before)
      and with_move(@chest, id, parent, before) returns outcome {
    succeeds == is_allowed(outcome)
  }

  // This is the same change that a target's answer is proved for.
  claim if change is :set_weight(id, weight) and succeeds {
    identical(result.chest, with_weight(@chest, id, weight))
  }

  // Setting a guarantee changes nothing that's rolled, and no other item's guarantee.
  claim if change is :set_guarantee(id, deadline) {
    succeeds == (@item_at(id) is not none)
      and if succeeds {
        identical(result.chest, @chest) and every item: Text {
          result.deadlines.get(item)
            == if @item_at(id) == item { deadline } else { @deadlines.get(item) }
        }
      }
  }

  // Through any other edit, an item keeps what it had for as long as it's listed. Only a rename can
  // give a new item a guarantee.
  claim if change is not :set_guarantee(_, _) and succeeds {
    every item: Text {
      if times_listed(result.chest, item) > 0
          and (times_listed(@chest, item) > 0 or change is not :rename(_, _)) {
        result.deadlines.get(item) == @deadlines.get(item)
      }
    }
  }

  // That guarantee is the renamed entry's own, and the entry was its item's only listing.
  claim if change is :rename(id, _) and succeeds {
    every item, deadline in result.deadlines {
      times_listed(@chest, item) > 0
        or (@item_at(id) is some(renamed)
          and times_listed(@chest, renamed) == 1
          and @deadlines.get(renamed) == deadline)
    }
  }

  var chest = copy @chest, deadlines = copy @deadlines
  match change {
    :rename(id, name) => {
      update(edit chest, id, :name(name))

      // A guarantee follows its item to a new name, but never to an item that was already there.
      if @item_at(id) is some(item)
          and @deadlines.get(item) is some(deadline)
          and fate_of(item, @chest, chest) is :renamed(successor)
          and @chest.listings(successor).is_empty() {
        deadlines[successor] = deadline
      }
    }
    :set_weight(id, weight) => update(edit chest, id, :weight(weight))
    :set_quantity(id, quantity) => update(edit chest, id, :quantity(quantity))
    :set_rule(id, rule) => update(edit chest, id, :rule(rule))
    :set_guarantee(id, chosen) => {
      item = @item_at(id) else fail Refusal.not_an_item
      if chosen is some(deadline) {
        deadlines[item] = deadline
      } else {
        _ = deadlines.swap_remove(item)
      }
    }
    :add(parent, entry) => insert(edit chest, numbered(entry, first: @next_id()), parent, none)
    :duplicate(id) => {
      (parent, at) = place_of(chest, id)
      twin = numbered(parent.children()[at], first: @next_id())
      insert(edit chest, twin, parent.id, parent.children().get(at + 1)?.id)
    }
    :remove(id) => _ = detach(edit chest, id)
    :move(id, parent, before) => chest = with_move(chest, id, parent, before)
  }

  checked(chest, deadlines)
}

// The key of the item that this entry lists, if it lists one.
fn Outline.item_at(self, id: Int) -> Text? {
  claim if result is some(item) { times_listed(@chest, item) > 0 }

  entry = try @chest.find(id)
  if entry.is_item() { entry.name.key() } else { none }
}

// A table that's set to draw starts with three draws, or as many as the limits allow.
pub fn Outline.first_draws(self, id: Int) -> Draws {
  for draws in reverse 2..=3 {
    _ = @after(:set_rule(id, :draw(draws))) catch _ { continue }
    return draws
  }

  1
}

// The id that the next entry to be added will get.
pub fn Outline.next_id(self) -> Int {
  claim every id: Int {
    if id >= result { times_used(@chest, id) == 0 }
  }

  entries = @chest.all()
  prove every id: Int { entries.count(it => it.id == id) == times_used(@chest, id) } by {
    census.count_uses(@chest, id)
  }

  (entries.map(entry => entry.id).max() else 0) + 1
}
