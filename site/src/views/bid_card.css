/* Cards that are side by side share the heights of their four parts, so she can read across them. */
.bid {
  display: grid;
  grid-row: span 4;
  grid-template: subgrid / minmax(0, 1fr);
  gap: 0.75rem;
  min-width: 0;
  padding: 0 0.85rem 0.9rem;
  border: 2px solid var(--outline);
  border-radius: 18px;
  background: var(--surface);
  transition: box-shadow 0.2s;
}

.winner { box-shadow: 0 0 0 5px var(--bidder); }
.excluded { border-style: dashed; }

header {
  display: grid;
  grid-template: auto 1fr / 1fr auto;
  align-items: start;
  margin-inline: -0.85rem;
  padding: 0.75rem 0.85rem 0.6rem;
  border-radius: 16px 16px 0 0;
  background: var(--bidder);
  color: var(--navy);
}

.excluded header { background: color-mix(in srgb, var(--bidder) 45%, #ece9e4); }

.place {
  justify-self: start;
  padding: 0.15rem 0.6rem;
  border-radius: 1rem;
  background: #fffb;
  font-size: 0.8rem;
  font-weight: 700;
  white-space: nowrap;
}

.winner .place { background: var(--navy); color: #fff; }

.identity { position: relative; grid-column: 1 / -1; padding-inline-end: 1.9rem; font-size: 0.85rem; }
.more { position: absolute; right: -0.4rem; bottom: -0.2rem; color: inherit; }
.more:hover, .more[aria-expanded="true"] { background: #fff9; }

/* A field can't wrap, so until it has the focus, a copy of its name shows through it. */
.whole-name { position: relative; min-height: 1.8rem; font: 800 1.2rem/1.15 var(--font-heading); }
.whole-name::before { content: attr(data-name) / ""; display: block; padding-block: 0.21rem; overflow-wrap: anywhere; }
.whole-name:focus-within::before { max-height: 7lh; overflow: hidden; visibility: hidden; }
.name:not(:focus, :placeholder-shown) { color: transparent; forced-color-adjust: none; }

.name {
  position: absolute;
  inset: 0 -0.3rem;
  width: calc(100% + 0.6rem);
  height: 100%;
  min-height: 0;
  padding: 0 0.3rem;
  border: 0;
  background: none;
  box-shadow: none;
  color: inherit;
  font: inherit;
  text-overflow: ellipsis;
}

.name:hover { background: #fff4; }
.name:focus { background: #fff9; }
.name::placeholder { color: inherit; opacity: 0.7; }

.score { display: grid; gap: 0.35rem; font-size: 0.85rem; }
.score strong { font: 800 1.9rem/1 var(--font-heading); }

/* The tags are all one height, so that the controls below hold still while the words change. */
.price-tag {
  display: grid;
  grid-template: 1fr auto / minmax(0, 1fr);
  gap: 0.4rem;
  min-height: 8.1rem;
  padding: 0.6rem 0.7rem 0.7rem;
  border-radius: 12px;
  background: color-mix(in srgb, var(--bidder) 24%, var(--surface));
  font-size: 0.82rem;
  overflow-wrap: anywhere;
}

.price-tag span { white-space: pre-wrap; }
.price-tag p { grid-area: 1 / 1; }
.price-tag button { grid-area: 2 / 1; }
.price-tag:not(:has(button)) p { grid-row: 1 / 3; }

/* RoomForReasons lays these out where a reason would go, below the tag's first two lines. */
.spacer { grid-area: 1 / 1 / 3; padding-top: calc(1lh + 1.3 * 1.4rem); visibility: hidden; }

.excluded .price-tag { background: color-mix(in srgb, var(--track) 55%, var(--surface)); }
.price-tag strong { display: block; font: 800 1.4rem/1.3 var(--font-heading); }
