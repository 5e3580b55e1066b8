/* A button can be held under the pointer only as far as the page can scroll. To make up the rest, it
   reaches further until it's released. */
.steady :global(button:active:not(.row-link)) { position: relative }
.steady :global(button:active)::before { content: ""; position: absolute; inset: -5rem 0; z-index: 1 }
.steady :global([role="tablist"]:active) { overflow: visible }
.steady :global(.row-link:active)::before { bottom: 0 }
