.editor {
  display: grid;
  flex: none;
  grid-template-columns: minmax(0, 1fr) auto;
  gap: 0.6rem 0.75rem;
  align-items: start;
  padding: 0.75rem 1rem 1rem;
  border-top: 3px solid var(--gold);
}

.editor p { margin: 0 }
.segmented { margin-top: 1.55rem }
.whole { grid-column: 1 / -1 }
.pair { display: grid; grid-template-columns: 6.2rem 6.2rem; gap: 0.5rem }

.line, .line label { display: flex; align-items: center; gap: 0.5rem }
.line label { flex: none; justify-content: space-between; width: 9.5rem }
.line label input { width: 6rem }
.line [type="range"], .line .place, .place select { flex: 1; min-width: 0 }
.line .place { gap: 1.1rem }
.line .guarantee { width: auto }
.line .guarantee input { width: 4.5rem }
