.change-note {
  display: flex;
  flex-wrap: wrap;
  align-items: center;
  gap: 0.4rem 0.6rem;
  min-height: 2.75rem;
  margin: 0 1rem 0.5rem;
  padding: 0.4rem 0.5rem 0.4rem 0.8rem;
  border-radius: 10px;
  background: var(--selected);
}

p { flex: 1 1 14rem; margin: 0; overflow-wrap: anywhere }
.loss { display: block; color: var(--destructive) }
[aria-pressed="true"] { color: var(--primary-foreground); background: var(--primary) }
