dl { display: grid; grid-template-columns: repeat(2, minmax(0, 1fr)); gap: 0.6rem; margin: 0 }
.whole { grid-column: 1 / -1 }
.exact :global(.hint) { max-height: 4.5em; overflow-y: auto }

.sources { max-height: 14rem; margin: 0; padding: 0; overflow-y: auto; list-style: none }
.sources li { display: flex; justify-content: space-between; gap: 1rem; margin: 0; padding-block: 0.3rem; border-bottom: 1px solid var(--border) }
.sources b { flex: none }
