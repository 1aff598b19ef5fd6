.findings { display: grid; grid-template-columns: repeat(auto-fit, minmax(min(21rem, 100%), 1fr)); gap: 1rem; }

section.panel { display: grid; align-content: start; gap: 0.3rem; padding: 0.7rem 1rem 0.8rem; overflow-wrap: anywhere; }
header { display: flex; align-items: center; gap: 0.6rem; }
h2 { font-size: 1.1rem; line-height: 1.1; }

/* There's always room for a warning, so that the cards hold still as one comes and goes. */
.also-rans { min-height: 11.75rem; }
p { min-height: 3lh; font-size: 0.88rem; line-height: 1.4; text-wrap: wrap; }
.row { --gap: 0.4rem; min-height: 2rem; }
.row button { max-width: 100%; height: auto; min-height: 2rem; white-space: normal; }

@media (min-width: 79rem) {
  .also-rans { min-height: 10.75rem; }
  p { min-height: 2lh; }
  .result h2 { font-size: 1.2rem; }
  .result p { font-size: 1rem; }
}

.emblem {
  display: grid;
  flex: none;
  place-items: center;
  width: 2.5rem;
  height: 2.5rem;
  border: 2px solid var(--navy);
  border-radius: 50%;
  background: var(--bidder, #ebe8e0);
  color: var(--navy);
  font-size: 1.2rem;
}

.result { background: color-mix(in srgb, var(--bidder, var(--track)) 24%, var(--surface)); }

.spoiled { border-color: light-dark(#b23c0a, #ff9d5c); background: light-dark(#ffeedd, #3d2a25); }
.spoiled h2 { color: light-dark(#9a3208, #ffb787); }
.spoiled .emblem { border-color: transparent; background: #c2410c; color: #fff; }
