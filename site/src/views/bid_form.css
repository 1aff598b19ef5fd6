.form { --thumb: 1.05rem; display: grid; grid-template-columns: minmax(0, 1fr); }
.form :global(.price-field) { margin-block: 0.3rem 0.55rem; }

.heading { display: flex; flex-wrap: wrap; align-items: center; column-gap: 0.25rem; margin-top: 0.15rem; font-size: 0.8rem; }
.name { display: flex; align-items: center; gap: 0.35rem; }
.name, label { overflow-wrap: anywhere; white-space: pre-wrap; }

/* Whether these get a line of their own never depends on the mark, so its slider holds still. */
.figures { display: flex; flex: 1 0 4.4rem; gap: 0.2rem; min-width: 0; min-height: 1lh; white-space: nowrap; }
.has-minimum { flex-basis: 7.6rem; }
.points { margin-inline-start: auto; font-variant-numeric: tabular-nums; }

.requirements { display: grid; gap: 0.3rem; margin-top: 0.35rem; padding-top: 0.5rem; border-top: 1px solid var(--track); }
.requirements, label { font-size: 0.82rem; font-weight: 400; }
.danger { font-weight: 700; }

/* Each name keeps the room that it takes in bold, so an unmet one doesn't put its card out of line. */
.requirement { display: grid; align-items: center; }
.requirement > span, .requirement::after { grid-area: 1 / 1; }
.requirement::after { content: attr(data-name) / ""; font-weight: 700; visibility: hidden; }
