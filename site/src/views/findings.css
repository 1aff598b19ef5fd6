.findings { display: grid; grid-template-columns: repeat(auto-fit, minmax(min(22rem, 100%), 1fr)); gap: 1rem; }

/* There's always room for a warning, so that the cards hold still as one comes and goes. */
section {
  display: grid;
  grid-template-columns: auto minmax(0, 1fr);
  align-content: start;
  gap: 0.45rem 0.8rem;
  min-height: 8.3rem;
  padding: 0.85rem 1rem 0.7rem;
  overflow-wrap: anywhere;
}

p { margin-top: 0.2rem; font-size: 0.88rem; line-height: 1.4; }
.result h2 { font-size: 1.25rem; }
.result p { font-size: 0.95rem; }
.row { --gap: 0.4rem; grid-column: 2; }

.emblem {
  display: grid;
  place-items: center;
  width: 2.6rem;
  height: 2.6rem;
  border: 2px solid var(--navy);
  border-radius: 50%;
  background: var(--bidder, #ebe8e0);
  color: var(--navy);
  font-size: 1.2rem;
}

.result { background: color-mix(in srgb, var(--bidder, var(--track)) 24%, var(--surface)); }

.spoiled { border-color: light-dark(#b23c0a, #ff9d5c); background: light-dark(#ffeedd, #3d2a25); }
.spoiled h2 { color: light-dark(#9a3208, #ffb787); }
.spoiled .emblem { border-color: transparent; background: #c2410c; color: #fff; }
