// The outline that's being worked on, and what's chosen in it.
import ./rules/entry { Entry }
import ./rules/examples { Example }
import ./rules/report { report }
import ./rules/wait { Luck }

pub var outline = Example.hoard.outline()
pub var luck = Luck.one_in_20
var selected_id = 0

pub live chest: Entry = @outline.chest
pub live lines = report(@chest, @luck)
pub live selected: Entry = @chest.find(@selected_id) else @chest

pub fn select(id: Int) { @selected_id = id }

pub fn set_luck(chosen: Luck) { @luck = chosen }
