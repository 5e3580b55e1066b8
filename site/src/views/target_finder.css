.input { max-width: 10rem }
.input input { font-size: 1.2rem; font-weight: 700 }

ul { margin: 0.25rem 0 0; padding: 0; list-style: none }
li { display: flex; align-items: center; justify-content: space-between; gap: 1rem; margin: 0; padding-block: 0.5rem; border-bottom: 1px solid var(--border) }
li button { flex: none }
.segmented { align-self: start }
.answer, .real-wait { display: block; font-size: inherit }
