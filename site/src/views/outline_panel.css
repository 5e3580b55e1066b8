.outline { display: flex; flex-direction: column; min-height: 0 }
.row { --gap: 0.3rem }
.row button { gap: 0.2rem; padding-inline: 0.45rem }
.rows { min-height: 0; margin: 0 0.5rem 0.5rem; overflow-y: auto; border: 0; scrollbar-width: thin }

.captions { display: flex; gap: 0.4rem; margin: 0; padding: 0 1rem 0.35rem; font-size: 0.78rem; color: var(--muted-foreground) }

.entry { display: flex; flex: 1; align-items: center; gap: 0.4rem; min-width: 0 }
.entry small { flex: none; color: var(--muted-foreground) }
.name { min-width: 2.5em; overflow: hidden; text-overflow: ellipsis; white-space: nowrap }
.studied .name { text-decoration: underline 2px var(--gold); text-underline-offset: 3px }
.mark { display: inline-grid; flex: none; place-items: center; width: 1.7em }
.entry .rule { padding: 0 0.5em; border: 1px solid var(--border); border-radius: 1em; background: var(--muted) }

.weight { margin-inline-start: auto }
.weight, .share { flex: none; text-align: end; font-variant-numeric: tabular-nums }
.share { min-width: 3.8rem; color: var(--muted-foreground) }
