h3 { margin-bottom: 0.3rem; font-size: 0.95rem; }

/* The side margins are half of one of the strips' 101 cells, which lines the two up. */
.plot { position: relative; height: 15rem; margin: 2.2rem calc(50% / 101) 0; border-bottom: 2px solid var(--outline); }
.axis { display: flex; justify-content: space-between; margin-top: 0.2rem; font-size: 0.8rem; }

.level { position: absolute; inset-inline: 0; border-top: 1px solid var(--track); }
.level span { position: absolute; bottom: 1px; left: 0; color: var(--soft-ink); font-size: 0.75rem; }

svg { position: absolute; width: 100%; height: 100%; overflow: hidden; }
path, .dot { --line: light-dark(oklch(from var(--bidder) calc(l - 0.1) calc(c * 1.25) h), var(--bidder)); }
path { fill: none; stroke: var(--line); stroke-width: 3.5; stroke-linecap: round; stroke-linejoin: round; vector-effect: non-scaling-stroke; }

.now { position: absolute; height: 100%; margin-left: -1px; border-left: 2px dashed var(--ink); }

.now b {
  position: absolute;
  bottom: 100%;
  padding: 0.05rem 0.45rem;
  border-radius: 1rem;
  background: var(--ink);
  color: var(--surface);
  font-size: 0.8rem;
  white-space: nowrap;
  translate: -50% 0;
}

.dot {
  position: absolute;
  left: -1px;
  width: 1rem;
  height: 1rem;
  border: 2px solid var(--navy);
  border-radius: 50%;
  background: var(--bidder);
  translate: -50% 50%;
}
