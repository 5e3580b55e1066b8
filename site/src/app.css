.page { max-width: 92rem; margin-inline: auto; padding: 0 1.25rem 1rem }

.masthead { display: flex; flex-wrap: wrap; align-items: center; gap: 0.5rem 0.75rem; padding-block: 0.8rem }
.masthead hgroup { flex: 1 1 14rem; display: block }
.masthead h1 { margin: 0; font-size: 1.4rem; line-height: 1.2 }
.masthead p { margin: 0; color: var(--muted-foreground) }
.logo { width: 3.2rem }

main { display: grid; grid-template-columns: minmax(0, 1fr); gap: 1rem; align-items: start; padding: 0 }
.editing, .results { display: flex; flex-direction: column; gap: 1rem; min-width: 0 }

@media screen and (min-width: 66rem) {
  main { grid-template-columns: minmax(26rem, 5fr) minmax(0, 8fr) }
}

/* The outline stays in sight while the results scroll, wherever there's room for it. */
@media screen and (min-width: 66rem) and (min-height: 40rem) {
  .editing { position: sticky; top: 1rem; max-height: calc(100dvh - 5.75rem) }
}

@media (max-width: 40rem) {
  .page { padding-inline: 0.6rem }
}
