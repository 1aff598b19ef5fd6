.weights { display: grid; gap: 0.7rem; }
header { display: flex; align-items: baseline; justify-content: space-between; }
.bar { height: 1.1rem; }
.total, .hint { font-size: 0.85rem; }
.hint { min-height: 2lh; }

.weight {
  display: grid;
  grid-template-columns: auto minmax(0, 1fr) auto auto auto;
  align-items: center;
  gap: 0.1rem 0.4rem;
}

label { color: var(--ink); font-size: 1em; font-weight: 700; line-height: 1.15; overflow-wrap: anywhere; white-space: pre-wrap; }
.long { font-size: 0.8rem; }
.percent { width: 3.1rem; padding-inline: 0.45rem; font-weight: 700; text-align: end; }
.percent:disabled { border-color: transparent; background: none; color: var(--ink); opacity: 1; }
.lock[aria-pressed="true"] { background: var(--ink); color: var(--surface); }
.slider { grid-column: 1 / -1; }
