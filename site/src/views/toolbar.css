.row { --gap: 0.3rem }
.row > :global(button:not(.ghost)) { background: var(--card); box-shadow: 0 0 0 1px var(--border) }
