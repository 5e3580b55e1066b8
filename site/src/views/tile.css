.tile { display: block; padding: 0.5rem 0.7rem; border-radius: 10px; background: var(--muted) }
dt, .hint { font-size: 0.8rem; font-weight: normal; color: var(--muted-foreground) }
dd { margin: 0; overflow-wrap: anywhere }
.value { font-size: 1.35rem; font-weight: 700 }
