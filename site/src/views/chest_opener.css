.stage {
  display: grid;
  grid-template-columns: min(9rem, 28%) minmax(0, 1fr);
  gap: 1.25rem;
  align-items: center;
  padding: 1.1rem 1.25rem;
  border-radius: 12px;
  color: #fbf1dc;
  background: radial-gradient(circle at 5.75rem 50%, #8a5a1c, #33220f 9rem, #241a10 22rem);
}

.told { margin: 0 }
.prizes { display: flex; flex-wrap: wrap; gap: 0.5rem; margin: 0.5rem 0 0; padding: 0; list-style: none }

.prizes li {
  display: flex;
  align-items: center;
  gap: 0.5rem;
  margin: 0;
  padding: 0.4rem 0.75rem 0.4rem 0.4rem;
  border: 1px solid rgb(242 189 75 / 0.35);
  border-radius: 12px;
  font-size: 1rem;
  background: rgb(255 255 255 / 0.08);
}

.added { padding: 0 0.5em; border-radius: 1em; color: #241a10; background: #f2bd4b }

@media (prefers-reduced-motion: no-preference) {
  .settled li { animation: spill 0.3s cubic-bezier(0.3, 1.4, 0.6, 1) backwards }
  .settled li:nth-child(2) { animation-delay: 0.07s }
  .settled li:nth-child(3) { animation-delay: 0.14s }
  .settled li:nth-child(n + 4) { animation-delay: 0.21s }
}

@keyframes spill { from { opacity: 0; transform: translateX(-2rem) scale(0.5) } }
