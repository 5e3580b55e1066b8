// How large an outline may be. These limits keep the exact fractions small enough to work out after
// every edit.
import ./census { entries_beyond, entries_in, times_reached }
import ./entry { Entry }
import ./refusal { Refusal }

const max_entries = 150
const max_levels = 8
const max_unrolled = 2_000

// The limits are written out again, as README.md gives them, so that a slip in a constant shows.
pub spec fn is_allowed(chest: Entry) -> Bool {
  chest.content is :branch(_, _)
    and entries_in(chest).size <= 150
    and entries_beyond(chest, 8) == 0
    and times_reached(chest) <= 2_000
}

pub fn check_limits(chest: Entry) fails Refusal {
  claim succeeds == is_allowed(chest)

  if not chest.is_table() { fail Refusal.not_a_table }
  if is_deeper_than(chest, max_levels) { fail Refusal.too_deep }
  if chest.all().size > max_entries { fail Refusal.too_many }
  if unrolled_size(chest) > max_unrolled { fail Refusal.too_many_draws }
}

fn is_deeper_than(entry: Entry, levels: Int) -> Bool {
  claim result == (entries_beyond(entry, levels) > 0)

  levels < 0 or entry.children().any(child => is_deeper_than(child, levels - 1))
}

// How many entries there would be if each draw had its own copy of its table's children. The
// number of digits in a chance grows with this.
fn unrolled_size(entry: Entry) -> Int {
  claim result == times_reached(entry)

  1 + entry.draws() * entry.children().sum(child => unrolled_size(child))
}
