@import "stet/look";

@palette { color: #b4690e; gray: warm }

:root {
  --font-heading: "Iowan Old Style", "Palatino Linotype", Palatino, Georgia, "DejaVu Serif", serif;
  --parchment: light-dark(#f6efe1, #16130f);
  --selected: light-dark(#fdf1d7, #392b12);
  --gold: light-dark(#dd9a22, #e0a93f);
}

html, body { background: var(--parchment) }

.panel {
  --background: var(--card);
  min-width: 0;
  background: var(--card);
  border: 1px solid var(--border);
  border-radius: 14px;
  box-shadow: 0 1px 3px rgb(80 50 0 / 0.07);
}

.panel > header {
  display: flex;
  flex-wrap: wrap;
  align-items: center;
  justify-content: space-between;
  gap: 0.5rem 1rem;
  padding: 0.75rem 1rem;
}

.panel h2 { margin: 0; font-family: var(--font-heading); font-size: 1.05rem }

.halves { display: grid; grid-template-columns: repeat(auto-fit, minmax(min(20rem, 100%), 1fr)); gap: 1rem 1.75rem; align-items: start }
.halves .stack { --gap: 0.6rem }
.halves p { margin: 0 }

.figures tr { --row-background: var(--card) }
.figures th { background: var(--card) }
.figures td { height: auto; padding-block: 0.3rem }

/* Headings and names wrap, so that the longest figures fit beside each other. The table of odds
   needs that at any width, and the table of samples only on a phone. */
.odds .figures :is(th, th *, td:first-child) { white-space: normal; overflow-wrap: normal }
.odds .figures th button { height: auto; text-align: inherit }

/* On a phone the tables stay tables, since their point is to compare one row with another. */
@media (max-width: 40rem) {
  .figures :is(th, th *, td:first-child) { white-space: normal; overflow-wrap: normal }
  .figures :is(th, td) { padding-inline: 0.2rem; font-size: 0.8rem }
  .figures th button { padding-inline: 0; margin-inline: 0 }
  .figures .item-icon, .figures th svg { display: none }
}
