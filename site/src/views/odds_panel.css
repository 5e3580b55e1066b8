.luck { display: flex; align-items: center; gap: 0.5rem; font-weight: normal; white-space: nowrap }
.luck select { width: auto }

.figures { max-height: 34rem; margin-inline: 1rem }
.footnote { margin: 0; padding: 0.6rem 1rem 0.75rem; font-size: 0.8rem; color: var(--muted-foreground) }

.item, .measured { display: inline-flex; align-items: center; gap: 0.5rem; vertical-align: middle }
.bar { width: 4rem; height: 0.45rem; overflow: hidden; border-radius: 1rem; background: var(--secondary) }
.bar span { display: block; height: 100%; background: var(--gold); transition: width 0.25s }
