dl { display: grid; grid-template-columns: repeat(2, minmax(0, 1fr)); gap: 0.6rem; margin: 0 }
dl > div { display: block; padding: 0.5rem 0.7rem; border-radius: 10px; background: var(--muted) }
.whole { grid-column: 1 / -1 }
dt, .exact, .hint { font-size: 0.8rem; font-weight: normal; color: var(--muted-foreground) }
dd { margin: 0; overflow-wrap: anywhere }
.rounded { font-size: 1.35rem; font-weight: 700 }
.exact { max-height: 4.5em; overflow-y: auto }

.sources { max-height: 14rem; margin: 0; padding: 0; overflow-y: auto; list-style: none }
.sources li { display: flex; justify-content: space-between; gap: 1rem; margin: 0; padding-block: 0.3rem; border-bottom: 1px solid var(--border) }
.sources b { flex: none }
