/* A long figure takes a row of its own, so that it's never split between lines. */
dl { display: flex; flex-wrap: wrap; gap: 0.6rem; margin: 0 }
dl > div { display: block; flex: 1 1 40%; padding: 0.5rem 0.7rem; border-radius: 10px; background: var(--muted) }
dt, .hint { font-size: 0.8rem; font-weight: normal; color: var(--muted-foreground) }
dd { margin: 0; overflow-wrap: anywhere }
.value { font-size: 1.35rem; font-weight: 700; white-space: nowrap }
.lesson { margin: 0.6rem 0 0; overflow-wrap: anywhere }

@media (min-width: 48rem) {
  dl > div { flex-basis: 20% }
}
