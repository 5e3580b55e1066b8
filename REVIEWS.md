# Reviews

## 2027-01-09, at 7ce1aba

Three bugs were found. None is in an item's chance, average, wait or dry run.

### What was tried

All of it was in Chromium or the simulated browser.

- 371 random outlines, with guarantees, weights of 0 and repeated items, against a separate model in
  exact fractions. It compared the odds, waits, long-run figures, dry runs and offered weights, and
  nothing differed. 100,000 sample chests came near the calculated odds.
- Odd numbers and names in the fields, a German browser, and leaving a field for another control.
- Dragging, moving by key, renaming and deleting guaranteed items, sorting, paging and pinning.
- Pressing twice, editing during a run, two tabs, links, damaged files and saves, and full storage.
- Sixteen outlines near the limits. No edit or target took more than a second.

### Bugs, worst first

**1. With two unreadable saves, one is lost or is never offered again.** This takes two saves that
the page can't read, such as a later version writes. Put `FIRST` in the local storage key `outline`,
open the page and press "Add item". Put `SECOND` there, and reload. The note now offers `SECOND`.

- *Right answer:* each text is offered until it's discarded. README.md says so, and the note says
  "Its text has been kept."
- *If you press "Discard it" and confirm,* both are erased, though the question was about one
  outline and `FIRST` was no longer on offer.
- *If you press "Add item" instead,* the same note now downloads `FIRST`. Discard that and reload,
  and there's no note. `SECOND` was never discarded, but the page can't give it back. It's left in
  storage as `outline.unread.2`.

**2. Ctrl+Z straight after Enter doesn't undo the change, and can make a new one.** In Dragon's
hoard, select Dragon egg, type 7 in Weight, and press Enter and then Ctrl+Z.

- *Right answer:* the weight is 2 again, with a chance of 2% and a wait of 149. README.md says that
  Ctrl+Z undoes changes, and that Enter saves a field.
- *What it did:* the field shows 2.00, as if undone, but the weight is still 7, with 3.5% and 85. A
  reload keeps 7. Leaving the field sets 2, as another change. "Most copies" and "Guarantee by chest"
  do the same.
- *In Name it's worse.* Type Wyrm a key at a time, press Enter and Ctrl+Z, and click Gold. The name
  should be Dragon egg again, but the page says "Renamed Wyrm to Wy."

**3. A sum just over 100% is written as one just under it.** A chest gives all of Gold and a table.
The table picks one of Gold, of weight 1, and an empty slot, of weight 99,999. Look at Gold, under
"Why this chance". Its sources are 100% and 0.001%.

- *Right answer:* the sum is 100.001%, which is above Gold's chance of 100%.
- *What it did:* it says "Adding these gives >99.99%, which is too high". Everywhere else, >99.99%
  means less than 100%.

### For the owner to decide

README.md names the first three as limits. Each was tried, and can lose work.

- Open an example over your own outline, confirm, and reload. Yours is gone, and Undo is disabled.
  The question does warn of this.
- The page from before guarantees (4fed052) opens an outline that has one with no warning, and its
  first edit saves the outline without it.
- What's typed in a field and not yet entered is lost at a reload. It's also lost, with no word,
  when another tab changes the outline, which README.md doesn't say.
- A file's misspelled optional keys are ignored. With `min` and `max` for `least` and `most`, an item
  opens as one copy, and with `guarantee` for `guarantees`, there are none. Nothing is said.
- Samples are up to eight times slower with names that aren't ASCII. Take a chest that draws 13
  times from a table that gives 143 items, and also has a Gem at 0.01 against 100,000. Opening until
  the Gem drops gave up after 8 seconds with English names, 29 with French and 63 with Russian.
  "Open 1,000" took 0.9, 3 and 7. Only an outline near the limits showed this.

## 2027-01-09, a second review, at c140d62

Four more bugs were found, three of them on phones or in narrow windows. The code hasn't changed
since the review above, so its three bugs are still there.

### What was tried

All of it was on the released site, in Chromium. Phones were Chromium's emulation, with touch, and
no real one was tried.

- Touch, widths from 320 to 1,920 pixels, short windows, and outlines of 8 levels or 141 entries.
- 1,800 random clicks, taps, drags and keys. After each, the table's chances and averages matched a
  separate exact model of the saved outline.
- Coming back by the Back button, or to a frozen tab, after another tab's edit. Blocked storage.
- Double clicks, folded tables, the list of names, Japanese input, and Ctrl+Z on a Russian keyboard.
- Names in several languages, files in other encodings, links with a stray last character, and odd
  targets.
- Guarantees on items with millions of copies, or with chances very near 0% or 100%. No edit or
  target took two seconds.

### Bugs, worst first

**1. On a touch screen, a value that's just been typed is lost, or overrides a later one.** In
Dragon's hoard, tap Dragon egg and type 7 in Weight, without Enter. Then hold Spell scroll and drag
it into Legendary.

- *Right answer:* the egg's weight is 7, as it is after the same steps with a mouse. README.md says
  that a field is saved when it's left.
- *What it did:* the move is made, the weight is still 2, and nothing is said. Undo can't bring the
  7 back. Name, "Most copies" and "Guarantee by chest" lose theirs too.
- *With the slider it goes the other way.* Type the 7, slide the weight to 100 with a finger, and
  tap Gold. The weight should stay at 100, with a chance of 4.85%. But the field goes on showing 7,
  and the tap sets the weight to 7, with 3.5%.

**2. On a phone, choosing an item scrolls the page away from that item's figures.** At 390 by 844,
in Dragon's hoard, go to "Open chests", open one, and scroll until the dry run shows. Choose Ruby in
the list of items just above it.

- *Right answer:* Ruby's dry run shows where the egg's was, as it does at 1,366 by 700. The ticket
  says that choosing another item shows that item's own, and that this must be easy on a phone.
- *What it did:* the page jumps up 1,234 pixels, to Ruby's row in the outline. The list, the chest
  and the dry run are all off the screen, and each choice means scrolling back.
- "Use 12" under "Set a target" does it too, as does tapping an item in the table of odds. With 141
  entries, that tap jumped 5,296 pixels. Choosing Ruby also jumps at 820 by 1,180, at 1,000 by 700,
  and a little at 1,366 by 620.

**3. Turkish names that differ only in case are two items.** Open "Why 50% + 50% isn't 100%". Rename
one Brass key to İksir (potion), and the other to iksir.

- *Right answer:* one item in two places, with 75% and a wait of 3. İ is the capital of i in
  Turkish. README.md says that names which differ only in case are the same item, and names no
  exception.
- *What it did:* it shows two items, each with 50% and a wait of 5. Kılıç and KILIÇ are split too.
  The German, Greek and French pairs that were tried were joined.

**4. On a phone 320 pixels wide, a table's Name field shows no text.** In Dragon's hoard, tap
Supplies. Or press "Add table" and type Boss.

- *Right answer:* the name can be read while it's typed. README.md has the page used at this width.
- *What it did:* the field is 24 pixels wide and looks empty, so a table is named blind. At 360 it
  shows two letters. An item's field is 48 pixels wide at 320.

### For the owner to decide

- "Dragon's egg" and "Dragon’s egg" are two items, each with its own chance, and look almost the
  same. Phones and word processors often type the curly apostrophe.
- Sorting by "Change in wait" follows the change as a share of the wait, and not the number that's
  shown. Set Common gear's weight to 20 and sort: the column reads 24, 50, 75 and 4 fewer, and then
  8 and 5 more.
- Renaming Dragon egg says "1 wait got longer and 1 got shorter", and that the egg "stops dropping",
  though no odds changed.
- A weight of 0.125 or 200,000 gets only "Weight: This isn't valid.", with no word of the range or
  of hundredths. If the field was left for another entry, that notice stays until it's dismissed,
  even once the weight is corrected.
- After duplicating Legendary, "Inside" and "Listing to change" each have two choices that read the
  same.
