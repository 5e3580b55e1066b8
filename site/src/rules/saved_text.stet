// The JSON that an outline is kept as, in the browser's storage, a link or a file.
part of outline

// An outline with no guarantees is written as just its chest, as it was before there were any.
data Written { chest: Flat<Entry>, guarantees: List<Guarantee>? = none }
pub Written is Json

// An outline that's read from storage, a link or a file gets the same checks as any other.
pub Outline is StandIn {
  fn stand_in(self) -> Written {
    guarantees = if @deadlines.is_empty() { none } else { @guarantees() }
    Written { chest: Flat(copy @chest), guarantees }
  }

  fn from_stand_in(take written: Written) -> Outline? {
    Outline(written.chest.value, guarantees: written.guarantees else []) catch _ { return none }
  }
}

pub fn Outline.to_json(self) -> Text {
  json.encode_deep(self) catch _ { panic("an outline is only a few levels deep") }
}
