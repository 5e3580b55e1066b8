.editor {
  display: flex;
  flex: none;
  flex-wrap: wrap;
  gap: 0.6rem 0.75rem;
  align-items: end;
  padding: 0.75rem 1rem 1rem;
  border-top: 3px solid var(--gold);
}

.editor p { margin: 0 }

/* What's beside the name goes below it, before the name gets too narrow to read. */
.naming { flex: 1 1 10rem; gap: 0; min-width: 0 }
.naming :global(input) { margin-top: 0.375rem }
.whole { width: 100% }
.pair { display: grid; grid-template-columns: 6.2rem 6.2rem; gap: 0.5rem; align-items: end }

.line, .line label { display: flex; align-items: center; gap: 0.5rem }
.line label { flex: none; justify-content: space-between; width: 9.5rem }
.line label input { width: 6rem }
.line [type="range"], .line .place, .place select { flex: 1; min-width: 0 }
.line .place { gap: 1.1rem }
.line .guarantee { flex: 0 1 auto; width: auto }
.line .guarantee input { flex: none; width: 4.5rem }
