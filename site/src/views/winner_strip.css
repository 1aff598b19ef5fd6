.method { display: grid; gap: 0.45rem; }
h3 { font-size: 0.95rem; }

.strip { position: relative; height: 1.9rem; border-radius: 7px; background: var(--track); }
.strip > * { position: absolute; top: 0; height: 100%; }
.strip > span { pointer-events: none; }

.stretch { min-width: 0; min-height: 0; padding: 0; border-radius: 7px; background: var(--bidder); box-shadow: 0 0 0 1.5px var(--surface); cursor: pointer; }
.stretch:hover { filter: saturate(1.6); }

.hatch { background-image: repeating-linear-gradient(135deg, #9a3208 0 2px, transparent 2px 6px); }
.marker { width: 4px; margin-left: calc(50% / 101 - 2px); border-radius: 2px; background: var(--ink); scale: 1 1.3; }
