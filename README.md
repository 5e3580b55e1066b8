# Nested Treasure Odds

An outline of game reward tables that works out each item's real chance, and shows how moving one
entry changes the wait for all the others. It runs in the browser, with no server. It's written in
Stet, whose pages are experimental and have been tried mostly in Chromium.

    stet run --watch    # serves the page, and needs Node 22.15 or later
    stet test           # the page tests need Chromium
    stet prove
    stet release        # writes the site to site/dist

## Using it

- **Build a chest** from items, empty slots and tables. A table picks one child by weight, gives
  them all, or draws several times.
- **Move an entry** by dragging it, with Alt, Shift and an arrow, or from its Inside list. Each
  item's wait is then shown before and after. Pin "before" to compare across several changes.
- **Choose an item** to see its exact fraction and where it comes from, to find the weight for a
  target chance, or to open sample chests until it drops, and see what a dry run does to its odds.
  That selects it in the outline too, but the page stays where it is. It scrolls to an entry that
  you add, or reach by key in the outline.
- **Guarantee an item** by a certain chest, in the field below the outline, to try a pity timer.
  The example "What a pity timer costs" has two.
- The outline is saved in the browser, and can be shared as a link or a file. Ctrl+Z undoes the
  last 200 changes, until the page is left. All tabs show the same outline, and a change in one is a
  step that each of them can undo.
- A valid value that's typed is saved before the next edit, by mouse, key or touch, as a step of its
  own. Once it's saved or undone, the fields show the outline that the odds are for.
- In a field that edits the outline, Ctrl+Z and Ctrl+Shift+Z are Undo and Redo too, unless there's
  typing that hasn't been entered. Then Ctrl+Z takes back all of that typing and nothing else, and
  Ctrl+Shift+Z can only put it back.
- If the saved outline can't be read, the page says so, and offers its text as a file until you
  discard it.

## Guarantees

Any item can have one guarantee, "by chest N", where N is a whole number from 1 to 1,000. It counts
the chests in a row without a copy. If the Nth rolls none either, one copy is added on top of what
it rolled. Any copy restarts the count. These always hold:

- No player, calculated or sampled, opens N chests in a row without a copy.
- A guarantee changes no rolled chance or average, and no figure of any other item.
- Waits and long-run figures follow exactly from the rule, and never from samples.

And this is how the page treats one:

- **Figures.** Beside its rolled figures, the item shows its chance and average in the long run, and
  the share of players whose first copy is an added one. Its wait is never more than N, and the page
  says if the guarantee doesn't shorten it. The table of odds is sorted by the rolled figures.
- **The curve** ends at the wait of 99% of players, so a guarantee that's later than that is off it.
- **A target** is for the rolled chance until you choose the long-run one. Each weight that's
  offered, for any item, comes with the wait that it gives.
- **Samples** are one player's chests. The counts carry on until the samples are cleared, which any
  edit does too. An added copy is marked, and the samples are set beside the long-run figures.
- **It belongs to the item,** and not to a listing. Renaming the only listing takes it along, unless
  the new name is another item's, which keeps what it had. It goes with the item's last listing, and
  the page says so. Emptying its field removes it.
- **It's saved** with the outline. An outline is damaged if a guarantee is out of range, or is for
  something that isn't one of its items. One with several guarantees for an item opens with the
  earliest chest among them.

## Dry runs

Once a sample chest has been opened, four figures are shown below it for the item that's being
looked at: its dry run, its longest dry run, the chance that the next chest holds it, and the wait
from here at the chosen luck. These always hold:

- A dry run counts the very chests that were opened, whichever item was being looked at then.
- Opening chests changes nothing in the table of odds.

And this is how the page treats them:

- **A dry run** is the chests in a row, up to and including the latest, that held no copy. A copy
  that a guarantee added ends it too. The longest counts the present one.
- **With no guarantee,** the chance and the wait are those in the table of odds, however long the
  dry run is, and a sentence says that the item is no nearer.
- **With a guarantee by chest N,** the dry run is the guarantee's count. The next chest has the
  rolled chance, or 100% if it's the Nth, and never the long-run one. The wait is never more than
  the chests that are left. Both follow exactly from the rule, and take nothing from the samples
  but that count. The sentence says how near the guarantee is, and if the wait is still no shorter.
- There's no sentence while the dry run is 0.
- They carry on from press to press, and through a change of item or luck. They go when the samples
  are cleared, and aren't saved.

## Limits

- The page keeps one outline. Opening another asks first, and once the page is left, the one that
  was replaced is gone unless it was downloaded or linked.
- A browser that's killed may lose the last minute of edits.
- A field is saved at Enter, when it's left or before the next edit, so a reload before that loses
  what's typed there. So does a change to the outline in another tab.
- Ctrl+Y doesn't redo typing in the fields that edit the outline.
- A file can have at most 1,000,000 bytes, and its misspelled optional keys are ignored.
- With two unreadable saves, "Discard it" can erase both, or one may never be offered again.
- A sum of sources that's just over 100% is written as ">99.99%".
- "Change in wait" sorts by the change as a share of the longer wait.
- A version of the page from before guarantees opens an outline without them, and saves it so.

## What the brief left open

- Each draw is a fresh pick, so a child can repeat. There's no drawing without replacement.
- An unlucky player's wait is the fewest chests within which at least 95% of players have a copy.
  You can choose 50%, 90% or 99% instead.
- Entries are the same item if their names differ only in case, in the kind or number of spaces
  between words, or in characters that can't be seen. A name that's typed has to have something to
  see. One in a saved outline, a link or a file needn't, so that the outline still opens.
- The page can't know a name's language. So when names are matched, I, i, İ and ı are the same
  letter, and ', ‘ and ’ are the same mark. Turkish words such as kır and kir are then one item.
  Accents still count, so Rose and Rosé are two. Names are shown as they were typed.
- A table that's empty, or picks among weights that are all 0, gives nothing. It still takes its
  share of its parent's picks. A moved entry keeps its weight.
- Weights run from 0 to 100,000 in hundredths. The weight for a target is the one that comes
  closest without falling short.
- A table that's set to draw starts with three draws, or as many as the limits allow.
- To keep exact fractions quick, an outline has at most 150 entries, 8 levels and 20 draws to a
  table, and at most 2,000 entries when each is counted once for every draw that could reach it.
  Near those limits, an edit can take a second or two, and each key typed in a target about five.
  The page doesn't respond meanwhile.

## Its rules

The proofs below are about the calculations in `rules/`, and hold whenever one finishes. They don't
cover the page: what it hands to a calculation, and how it words, rounds and draws the answer, are
only tested. So is which names count as the same item.

**Proved:**

- **Odds.** Take every equally likely way that a chest can turn out. An item's chance is exactly the
  share of those with at least one copy, however many branches list it. Its average is exactly their
  average number of copies. A chance is never above 100%, or above the average.
- **Waits.** The wait is the fewest chests within which the stated percentage of players have a
  copy. It's "never" just when the chance is 0 and there's no guarantee. With a guarantee by chest N
  it's never more than N, and it's called shortened just when rolls alone would take longer.
- **Long-run figures.** The long-run chance, the long-run average and the share of players who need
  the guarantee are right to 11 decimal places, which is finer than the page shows. The long-run
  chance is at least the rolled one, at least 1 in N, and at most 100%. These are worked out for the
  stretch from one copy to the next. That endless chests settle at them is only tested.
- **The table of odds** has exactly one row for each item, with that item's own figures. A guarantee
  changes no rolled figure, and nothing in another item's row.
- **Before and after.** Each item in either outline has exactly one row, with its own figures from
  both. An item that one outline lacks never drops there. A wait is called longer or shorter just
  when it is. By how many chests, and how many waits changed, are only tested.
- **Every outline** is within the limits above, whether it comes from an edit, a link, a file or the
  browser's storage. Each guarantee is from 1 to 1,000, and for an item that's listed.
- **Opening an outline.** One that's within the limits is refused just when a guarantee is for
  something that isn't one of its items. Each item gets the earliest of its guarantees, and none
  that it wasn't given. Reading its text, and that its entries are otherwise unchanged when they get
  new ids, are only tested.
- **Setting or removing a guarantee** changes no entry, and no other item's guarantee. No other edit
  changes the guarantee of an item that's still listed, and only a rename can give a new item one.
  When a rename does that, and which item an entry's field is for, are only tested.
- **A move** loses, repeats and alters no entry. The moved entry ends up in the chosen table, and
  every other stays in its own. Any entry but the chest can go into any table outside itself, unless
  that would pass a limit. The order within a table, and the reason that's given for a refusal, are
  only tested.
- **Targets,** both rolled and long-run. An offered weight gives exactly the chance that comes with
  it. That chance reaches the target, and no allowed weight comes closer without falling short. "Out
  of reach" means that the target is beyond the highest or lowest chance that any weight gives, and
  names that chance. "Every weight gives the same chance" is true when it's said, even of 0. Which
  entries' weights are offered, whether one is in use already, and reading the typed percentage, are
  only tested.
- **Sample chests** follow the weights, but only part of that is proved. A table picks a child
  whenever one has a weight above 0, and never one of weight 0. The numbers that can be rolled are
  shared among the children exactly by weight. That the pick goes to the child whose number was
  rolled is only tested, as is the rest of opening a chest. The dice are Stet's `random`.
- **Guarantees in samples.** Each one counts the chests in a row without a copy, starting at 0, and
  no sample player opens N of those. The step that adds a copy adds just one, marked, only when it's
  due, and changes nothing else. That a chest holds nothing but its rolls and those copies is only
  tested.
- **A dry run** starts at 0, for every item. Each chest that's recorded adds one to it, or sets it
  to 0 if it held a copy, and the longest is the most that it has been. A guarantee's count is
  that same dry run.
- **The next chest and the wait from here.** With no guarantee, they're the chance and the wait in
  the table of odds, and the item is called no nearer. With one, the chests that are left are N less
  its count. If one is left, the chance is 100% and the item is called due. Otherwise the chance is
  the rolled one, and the wait is called no shorter just when it equals the table's. The wait is
  exactly that of a guarantee by the chests that are left, and never longer than the table's.

**Checked on every call:** cancelling a fraction leaves no remainder, and a chance that the page
passes back for a wait or a long-run figure is at most 100%.

**Also only tested:**

- That the calculations finish, and that fractions are in their lowest terms.
- What the other edits do, and that they're accepted when they should be. Adding, duplicating,
  deleting, renaming, moving and guaranteeing are compared with a flat model, in
  `rules/edit_model.tests`.
- That samples come near the calculated odds, leave them alone, and go when the outline changes.
- That figures are rounded correctly, and never show a possible item as 0%, or an uncertain one as
  100%. A wait of more than 12 digits is rounded up to three, as in 6.94e12.
- An item's sources, its average in the chests that have it, and each entry's share of its table.
- The labels in the list of lucks, which two outlines are compared, when a new sample player starts,
  and when a dry run's sentence is left out.
- Undo, saving, sharing, several tabs, unreadable saves, and all that the page draws. The page tests
  read back its figures, lists, bars and curve against answers that were worked out by hand. Bars,
  the curve and the order of rows use floats.
- That each field shows what's being typed or else what's saved, through Enter, undo and redo. Drawn
  runs of keys are compared with a model, in `typing.tests`. That typing is saved before an edit by
  touch is tested in Chromium's emulation of a phone.
- That the table of odds fits a window 1,280 pixels wide, and the note that a guarantee has gone.
- That choosing an item or using a weight doesn't scroll the page, in six sizes of window. That a
  press lands on a button beside the figures, though the field that it saves moves them.
- That from 320 pixels wide, an entry's fields show a name such as Phoenix feather whole, with none
  of their controls cut off.
- That a dry run's figures fit a phone 320 pixels wide, and go with the samples.

Colors and icons are neither proved nor tested.

## The code

In site/src, `rules/` has the plain functions and their claims, and `views/` draws the page. The
state is in `workbench.stet`, `typing.stet`, `samples.stet` and `sharing.stet`. In `rules/`, the
files `outcomes`, `census`, `leverage`, `stretch` and `proportions` define the claims' terms, and
`proofs/` has the longer proofs. None of those runs. `outcomes` defines the ways that a chest can
turn out, and `stretch` the long-run figures.

It uses Stet's look, tree_view, data_table, undo, icons, dialog, toasts, tabs, menus, tooltips,
shortcuts, combobox and uploads. It leaves out two parts that might have fitted:

- extra/panes, since the page scrolls as a whole, and its two columns become one on a phone.
- extra/sortable, since tree_view's own `movable` drags entries between levels.
