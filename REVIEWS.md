# Reviews

## 2027-01-09, at 7ce1aba

Three bugs were found. None is in an item's chance, average, wait or dry run.

### What was tried

All of it was in Chromium or the simulated browser.

- 371 random outlines, with guarantees, weights of 0 and repeated items, against a separate model in
  exact fractions. It compared the odds, waits, long-run figures, dry runs and offered weights, and
  nothing differed. 100,000 sample chests came near the calculated odds.
- Odd numbers and names in the fields, a German browser, and leaving a field for another control.
- Dragging, moving by key, renaming and deleting guaranteed items, sorting, paging and pinning.
- Pressing twice, editing during a run, two tabs, links, damaged files and saves, and full storage.
- Sixteen outlines near the limits. No edit or target took more than a second.

### Bugs, worst first

**1. With two unreadable saves, one is lost or is never offered again.** This takes two saves that
the page can't read, such as a later version writes. Put `FIRST` in the local storage key `outline`,
open the page and press "Add item". Put `SECOND` there, and reload. The note now offers `SECOND`.

- *Right answer:* each text is offered until it's discarded. README.md says so, and the note says
  "Its text has been kept."
- *If you press "Discard it" and confirm,* both are erased, though the question was about one
  outline and `FIRST` was no longer on offer.
- *If you press "Add item" instead,* the same note now downloads `FIRST`. Discard that and reload,
  and there's no note. `SECOND` was never discarded, but the page can't give it back. It's left in
  storage as `outline.unread.2`.

**2. Ctrl+Z straight after Enter doesn't undo the change, and can make a new one.** In Dragon's
hoard, select Dragon egg, type 7 in Weight, and press Enter and then Ctrl+Z.

- *Right answer:* the weight is 2 again, with a chance of 2% and a wait of 149. README.md says that
  Ctrl+Z undoes changes, and that Enter saves a field.
- *What it did:* the field shows 2.00, as if undone, but the weight is still 7, with 3.5% and 85. A
  reload keeps 7. Leaving the field sets 2, as another change. "Most copies" and "Guarantee by chest"
  do the same.
- *In Name it's worse.* Type Wyrm a key at a time, press Enter and Ctrl+Z, and click Gold. The name
  should be Dragon egg again, but the page says "Renamed Wyrm to Wy."

**3. A sum just over 100% is written as one just under it.** A chest gives all of Gold and a table.
The table picks one of Gold, of weight 1, and an empty slot, of weight 99,999. Look at Gold, under
"Why this chance". Its sources are 100% and 0.001%.

- *Right answer:* the sum is 100.001%, which is above Gold's chance of 100%.
- *What it did:* it says "Adding these gives >99.99%, which is too high". Everywhere else, >99.99%
  means less than 100%.

### For the owner to decide

README.md names the first three as limits. Each was tried, and can lose work.

- Open an example over your own outline, confirm, and reload. Yours is gone, and Undo is disabled.
  The question does warn of this.
- The page from before guarantees (4fed052) opens an outline that has one with no warning, and its
  first edit saves the outline without it.
- What's typed in a field and not yet entered is lost at a reload. It's also lost, with no word,
  when another tab changes the outline, which README.md doesn't say.
- A file's misspelled optional keys are ignored. With `min` and `max` for `least` and `most`, an item
  opens as one copy, and with `guarantee` for `guarantees`, there are none. Nothing is said.
- Samples are up to eight times slower with names that aren't ASCII. Take a chest that draws 13
  times from a table that gives 143 items, and also has a Gem at 0.01 against 100,000. Opening until
  the Gem drops gave up after 8 seconds with English names, 29 with French and 63 with Russian.
  "Open 1,000" took 0.9, 3 and 7. Only an outline near the limits showed this.
