# Nested Treasure Odds

An outline of game reward tables that works out each item's real chance, and shows how moving one
entry changes the wait for all the others. It runs in the browser, with no server. It's written in
Stet, whose pages are experimental and have been tried mostly in Chromium.

    stet run --watch    # serves the page, and needs Node 22.15 or later
    stet test           # the page tests need Chromium
    stet prove
    stet release        # writes the site to site/dist

## Using it

- **Build a chest** from items, empty slots and tables. A table picks one child by weight, gives
  them all, or draws several times.
- **Move an entry** by dragging it, with Alt, Shift and an arrow, or from its Inside list. Each
  item's wait is then shown before and after. Pin "before" to compare across several changes.
- **Choose an item** to see its exact fraction and where it comes from, to find the weight for a
  target chance, or to open sample chests until it drops.
- The outline is saved in the browser, and can be shared as a link or a file. Ctrl+Z undoes.

## What the brief left open

- Each draw is a fresh pick, so a child can repeat. There's no drawing without replacement, and no
  pity timer.
- An unlucky player's wait is the fewest chests within which at least 95% of players have a copy.
  You can choose 50%, 90% or 99% instead.
- Entries are the same item if their names differ only in case or in extra spaces.
- A table that's empty, or picks among weights that are all 0, gives nothing. It still takes its
  share of its parent's picks. A moved entry keeps its weight.
- Weights run from 0 to 100,000 in hundredths. The weight for a target is the one that comes
  closest without falling short.
- To keep exact fractions quick, an outline has at most 150 entries, 8 levels and 20 draws to a
  table, and at most 2,000 entries when each is counted once for every draw that could reach it.
  Near those limits, an edit or a target can take a second or two.

## Its rules

**Proved,** for every calculation that finishes:

- An item's chance is exactly the part of all equally likely chests that hold at least one copy,
  however many branches list it. Its average is exactly the copies in those chests, divided by their
  number. `rules/outcomes.stet` defines those chests, with no sampling.
- A chance is never above 100%, or above the average count.
- The wait is enough chests, and one fewer isn't. It's "never" just when the chance is 0.
- When a weight is offered for a target, the chance that comes with it is at least the target.
- A sample chest's weighted pick never lands on a weight of 0.

**Checked on every call:** cancelling a fraction leaves no remainder.

**Only tested:**

- That the calculations finish, and that fractions are in their lowest terms.
- Which names count as the same item.
- That an offered weight gives the chance that's shown, that no weight comes closer, and that a
  target which is called out of reach really is.
- That a move loses and repeats nothing, and that the limits are kept.
- That samples come near the calculated odds, leave them alone, and go when the outline changes.
- That rounding never shows a possible item as 0%, or an uncertain one as 100%.
- The comparison, an item's sources, saving, sharing, and all that the page draws. Bars, the curve
  and the order of rows use floats.

## The code

In site/src, `rules/` has the plain functions and their claims, and `views/` draws the page. The
state is in `workbench.stet`, `samples.stet` and `sharing.stet`.

It uses Stet's look, tree_view, data_table, undo, icons, dialog, toasts, tabs, menus, tooltips,
shortcuts, combobox and uploads. It leaves out two parts that might have fitted:

- extra/panes, since the page scrolls as a whole, and its two columns become one on a phone.
- extra/sortable, since tree_view's own `movable` drags entries between levels.
