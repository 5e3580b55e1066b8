.luck { display: flex; align-items: center; gap: 0.5rem; font-weight: normal; white-space: nowrap }
.luck select { width: auto }

.figures, .pages { margin-inline: 1rem }
.figures :global(tr:has(.studied)) { --row-background: var(--selected) }
.footnote { margin: 0; padding: 0.6rem 1rem 0.75rem; font-size: 0.8rem; color: var(--muted-foreground) }

.item, .measured { display: inline-flex; align-items: center; gap: 0.5rem; vertical-align: middle }
.item { max-width: none; margin-inline-end: 0.25rem; white-space: nowrap }
.name { max-width: 11rem; overflow: hidden; text-overflow: ellipsis }
.places { display: inline-block; vertical-align: middle }
.note { display: block; font-size: 0.78rem; line-height: 1.3; white-space: normal }
.unhelped { max-width: 6.5rem; margin-inline-start: auto }
.bar { width: 3rem; height: 0.45rem; overflow: hidden; border-radius: 1rem; background: var(--secondary) }
.bar span { display: block; height: 100%; background: var(--gold); transition: width 0.25s }

.longer { color: var(--destructive); font-weight: 600 }
.shorter { color: var(--success); font-weight: 600 }
.same { color: var(--muted-foreground) }

/* A bar swings left of the line for a shorter wait, and right for a longer one. */
.swing { position: relative; width: 4rem; height: 1.3rem; background: linear-gradient(var(--input) 0 0) center / 1px 100% no-repeat }
.swing span { position: absolute; inset-block: 0.3rem; background: currentColor; transition: width 0.25s }
.longer .swing span { left: 50%; border-radius: 0 3px 3px 0 }
.shorter .swing span { right: 50%; border-radius: 3px 0 0 3px }

/* A cell's parts wrap, so that the longest figures fit beside each other. */
.measured { flex-wrap: wrap; justify-content: end; row-gap: 0 }
.longer, .shorter { white-space: normal; overflow-wrap: normal }

/* The bars give way before any number is cut off. */
.odds { container: odds / inline-size }

@container odds (width < 50rem) {
  .bar { display: none }

  @media (width > 40rem) {
    .figures :global(:is(th, td)) { padding-inline: 0.35rem }
  }
}

@container odds (width < 45rem) {
  .swing { display: none }
}

@container odds (width < 40rem) {
  .places { display: none }
  .measured { flex-direction: column; align-items: end; gap: 0 }
}

@media (max-width: 40rem) {
  .figures { margin-inline: 0.6rem }
  .item { white-space: normal; overflow-wrap: normal }
  .name { max-width: 5rem; text-align: start }
}
