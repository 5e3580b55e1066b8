/* A long figure takes a row of its own, so that it's never split between lines. */
dl { display: flex; flex-wrap: wrap; gap: 0.6rem; margin: 0 }
dl :global(.tile) { flex: 1 1 40% }
dl :global(.value) { white-space: nowrap }
.lesson { margin: 0.6rem 0 0; overflow-wrap: anywhere }

@media (min-width: 48rem) {
  dl :global(.tile) { flex-basis: 20% }
}
