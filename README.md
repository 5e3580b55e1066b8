# Nested Treasure Odds

This page is for game design students who nest reward tables inside one another, and lose track of
how rare anything is. It works out each item's exact chance, its average count and how many chests
an unlucky player would open. Move one entry, and it shows how every item's wait changes.

## Try it

The page runs in the browser, with no server of its own. You need Stet, and Node 22.15 or later.
Run this, and open the address that it prints:

    stet run --watch

The first visit opens the example "Dragon's hoard". There Dragon egg has a chance of 2%, and 95% of
players have one within 149 chests. Press **Move Dragon egg into Rare finds**. The page says "Moved
Dragon egg into Rare finds. 2 waits got longer and 2 got shorter.", and these rows change:

| Item | Chance of 1 or more | Average count | Chests to wait | Change in wait |
|-|-|-|-|-|
| Ruby | 30.34% → 24.98% | 0.4 | 9 → 11 | 2 more |
| Spell scroll | 6.25% → 4.17% | 0.0417 | 47 → 71 | 24 more |
| Phoenix feather | 3% → 5% | 0.05 | 99 → 59 | 40 fewer |
| Dragon egg | 2% → 8.33% | 0.0833 | 149 → 35 | 114 fewer |

The egg now takes picks from the ruby and the scroll, and leaves Legendary to the feather. Press
Undo to go back. To build your own chest, choose "An empty chest" under Examples.

## How it works

### Building a chest

A chest is an outline of tables, items and empty slots. A table picks one child by weight, gives
them all, or draws several times. Each draw is a fresh pick, so a child can repeat. A table that's
set to draw starts with three draws, or as many as the limits allow. One that's empty, or picks
among weights that are all 0, gives nothing, but still takes its share of its parent's picks.

You can move an entry by dragging it, with Alt, Shift and an arrow, or from its Inside list. It
keeps its weight. The table of odds shows each wait before and after the latest change, and you can
pin "before" to compare across several.

Entries are the same item if their names differ only in case, in the kind or number of spaces
between words, or in characters that can't be seen. The page can't know a name's language, so I, i,
İ and ı count as one letter, even in Turkish words such as kır and kir. The marks ', ‘ and ’ count
as one too. Accents do count, so Rose and Rosé are two items. Names are shown as they were typed. A
typed name needs something to see, but a saved one doesn't, so that its outline still opens.

### Reading the odds

An item's **wait** is the fewest chests within which at least 95% of players have a copy. You can
choose 50%, 90% or 99% instead. Figures are rounded, but a possible item is never shown as 0%, or an
uncertain one as 100%. A wait of more than 12 digits is rounded up to three, as in 6.94e12.

Choose an item for a closer look. That selects it in the outline too, but the page stays where it
is. It scrolls only to an entry that you add, or reach by key in the outline. There are three tools:

- **Why this chance** gives the item's exact fractions, and where it comes from. Its curve ends at
  the wait of 99% of players, so a guarantee that's later than that is off it.
- **Set a target** offers the weights that come closest to a chance without falling short, each with
  the wait that it gives.
- **Open chests** rolls one player's sample chests, which never change the table of odds. They go
  at "Start over" and at any edit, and aren't saved.

### Guarantees

To try a pity timer, select an item and fill in "Guarantee by chest", or open the example "What a
pity timer costs". With a guarantee by chest N, no player opens N chests in a row without a copy. If
the Nth rolls none, one copy is added on top of what it rolled. Any copy restarts the count.

- A guarantee changes no rolled chance or average, and no figure of any other item. The table of
  odds is sorted by the rolled figures.
- Beside those, the item shows its chance and average in the long run, and the share of players
  whose first copy is an added one. The page says if the guarantee doesn't shorten the wait. These
  figures follow exactly from the rule, and never from samples.
- A target is for the rolled chance until you choose the long-run one.
- Samples mark an added copy, and are set beside the long-run figures.
- An item has one guarantee, however many entries list it, and emptying the field removes it.
  Renaming the only listing takes it along, unless the new name is another item's, which keeps what
  it had. It goes with the item's last listing, and the page says so.

### Dry runs

An item's dry run is the sample chests in a row, up to and including the latest, that held no copy,
rolled or added. It's also the count that a guarantee goes by. It carries on from press to press and
through a change of luck, whichever item is being looked at, until the samples go.

Below the latest chest are the item's dry run, its longest one including the present one, the next
chest's chance, and the wait from here. Unless the dry run is 0, a sentence says what it means.

- With no guarantee, the chance and the wait are those in the table of odds, and the item is no
  nearer.
- With one, the next chest has the rolled chance, or 100% if it's the Nth, and the wait is never
  more than the chests that are left. The sentence says how near the guarantee is, and if the wait
  is still no shorter.

### Undoing, saving and sharing

A valid value that you type is saved at Enter, when you leave its field, or before your next edit by
mouse, key or touch. It's a step of its own. Once it's saved or undone, the fields show the outline
that the odds are for.

Ctrl+Z and Ctrl+Shift+Z are Undo and Redo, in the fields that edit the outline too. But if such a
field has typing that hasn't been entered, Ctrl+Z takes back all of that and nothing else, and
Ctrl+Shift+Z can only put it back.

The outline and its guarantees are saved in the browser, and can be shared as a link or a file. All
tabs show the same outline, and a change in one is a step that each can undo. Opening another
outline over your own asks first.

An outline is damaged if it passes a limit, or has a guarantee for something that isn't one of its
items. One with several guarantees for an item opens with the earliest. If the saved outline can't
be read, the page says so, and offers its text as a file until you discard it.

## Limits

- An outline has at most 150 entries, 8 levels and 20 draws to a table, and at most 2,000 entries
  when each is counted once for every draw that could reach it. That keeps exact fractions quick.
  Near those limits, the page can stop for a second or two at an edit, and for about five at each
  key typed in a target.
- A weight is from 0 to 100,000, in hundredths. A guarantee's chest is a whole number from 1 to
  1,000. There's no drawing without replacement.
- The page keeps one outline, and Undo keeps its last 200 changes until the page is left. After
  that, an outline that was replaced is gone, unless it was downloaded or linked.
- Typing that hasn't been entered is lost at a reload, or when another tab changes the outline.
- A browser that's killed may lose the last minute of edits.
- A file can have at most 1,000,000 bytes, and its misspelled optional keys are ignored.
- With two unreadable saves, "Discard it" can erase both, or one may never be offered again.
- A version of the page from before guarantees opens an outline without them, and saves it so.
- A sum of sources that's just over 100% is written as ">99.99%".
- "Change in wait" sorts by the change as a share of the longer wait.
- Ctrl+Y doesn't redo typing in the fields that edit the outline.
- Stet's pages are experimental, and this one has been tried only in Chromium.

## What's proved, and what's only tested

The proofs are about the calculations, and hold for every input whenever one finishes. That they
finish is only tested. So is the page around them: what it hands to a calculation, and how it words,
rounds and draws the answer.

### Proved

- **Odds.** Take every equally likely way that a chest can turn out. An item's chance is exactly the
  share of those with a copy, and its average is exactly theirs. A chance is never above 100% or the
  average.
- **Waits.** Each is as defined above, and is "never" just when the chance is 0 and there's no
  guarantee. With one it's at most N, and is called shortened just when rolls alone would take
  longer.
- **Long-run figures.** For the stretch from one copy to the next, they're right to 11 decimal
  places. The chance is at least the rolled one, at least 1 in N, and at most 100%.
- **The table of odds.** Each item has one row, with its own figures from before and after a change.
  It never drops in an outline that lacks it. A wait is called longer or shorter just when it is. A
  guarantee changes no rolled figure, and no other item's row.
- **Outlines.** Each is within the limits on size, and each guarantee is in range and for a listed
  item. An outline that's within the limits is refused just for a guarantee on something else. Each
  item opens with the earliest of its guarantees, and none that it wasn't given.
- **Moves.** A move loses, repeats and alters no entry. The moved one ends up in the chosen table,
  and the others stay in theirs. Any entry but the chest can go into any table outside itself,
  unless that would pass a limit.
- **Guarantees.** Setting or removing one changes no entry, and no other item's guarantee. No other
  edit changes that of an item that's still listed. A new item can get one only by the rename of a
  guaranteed item's only listing.
- **Targets.** An offered weight gives exactly the chance that comes with it, and no allowed weight
  comes closer without falling short. "Out of reach" means that the target is beyond the highest or
  lowest chance that any weight gives, and names that chance. "Every weight gives the same chance"
  is true when it's said.
- **Sample chests.** The numbers that Stet's dice can roll are shared among a table's children
  exactly by weight. A table picks a child whenever one has a weight above 0, and never one of
  weight 0. No player opens N chests in a row without a copy. The step that adds a copy adds just
  one, marked, when it's due, and changes nothing else.
- **Dry runs.** Each starts at 0, and each chest adds one to it or ends it. The longest is the most
  that it has been. The next chest's chance and the choice of sentence are as given above. The wait
  from here is exactly that of a guarantee by the chests that are left, if there is one, and is
  never longer than the table's.

Two things are checked on every call: that cancelling a fraction leaves no remainder, and that a
chance which the page passes back for a wait or a long-run figure is at most 100%.

### Only tested

- Tests check which names are one item, that fractions are in their lowest terms, and that endless
  chests settle at the long-run figures. They check an item's sources, its average in the chests
  that have it, and each entry's share of its table.
- They check which two outlines are compared, how many waits changed and by how much, and each
  luck's label. The bars, the curve and the order of rows use floats.
- They check reading an outline's text, and that giving its entries new ids changes nothing else.
- They check what the other edits do, the order after a move, and the reason for a refusal. Adding,
  duplicating, deleting, renaming, moving and guaranteeing are compared with a flat model. They also
  check that a rename does carry a guarantee, and the note that one has gone.
- They check which weights are offered for a target, whether one is in use already, and reading the
  typed percentage.
- They check that a pick goes to the child whose number was rolled, and that a chest holds nothing
  but its rolls and the added copies. They check that samples come near the odds, leave them alone
  and go when they should, and when a dry run's sentence is left out.

The page tests read back figures, lists, bars and the curve against answers that were worked out by
hand. They also try undoing, saving, sharing, several tabs and unreadable saves, and compare drawn
runs of keys in each field with a model. They check that the page stays still in six sizes of
window, and that a press lands though the field that it saves moves the button. They check that the
table of odds fits a window 1,280 pixels wide, and that an entry's fields and a dry run's figures
fit one of 320. Touch is tested in Chromium's emulation of a phone. Colors and icons are neither
proved nor tested.

## Working on it

    stet test       # runs the tests, which need Chromium
    stet prove      # proves the claims
    stet release    # writes the site to site/dist

The code is in site/src:

- `rules/` has the plain functions, their claims and their tests. Its files `outcomes`, `census`,
  `leverage`, `stretch` and `proportions` define the claims' terms, and `proofs/` has the longer
  proofs. None of those runs.
- `workbench`, `typing`, `samples`, `sharing` and `rescue` hold the page's state.
- `views/` draws the page. `SteadyColumn` keeps the results still, so a new control there needs
  nothing of its own for that.
- The page tests are filed by what they check, and share their steps in `steps.tests`.

In the code, an `item` is the key that an item's names share, and a guarantee's N is its `deadline`.

The page uses Stet's look, tree_view, data_table, undo, icons, dialog, toasts, tabs, menus,
tooltips, shortcuts, combobox and uploads. It leaves out extra/panes, since the page scrolls as a
whole and its two columns become one on a phone. It leaves out extra/sortable, since tree_view's own
`movable` drags entries between levels.
