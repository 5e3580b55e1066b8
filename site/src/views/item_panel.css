.item-choice { display: flex; align-items: center; gap: 0.5rem }
.item-choice select { width: auto; max-width: 14rem; font-weight: 600 }
header :global([role="tablist"]) { margin: 0 }
.tool { min-height: 15.5rem; margin: 0; padding: 0 1rem 1rem }
