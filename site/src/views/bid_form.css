.form { --thumb: 1.05rem; display: grid; grid-template-columns: minmax(0, 1fr); }
.form :global(.price-field) { margin-block: 0.3rem 0.55rem; }

.heading { display: flex; align-items: center; gap: 0.35rem; margin-top: 0.15rem; font-size: 0.8rem; }
.grade, .points { white-space: nowrap; }
.points { margin-inline-start: auto; font-variant-numeric: tabular-nums; }

.requirements { display: grid; gap: 0.3rem; margin-top: 0.35rem; padding-top: 0.5rem; border-top: 1px solid var(--track); }
.requirements, label { font-size: 0.82rem; font-weight: 400; }
.danger { font-weight: 700; }
