.method { display: grid; gap: 0.6rem; }
.segmented { display: grid; grid-template-columns: 1fr 1fr; width: auto; background: var(--track); }
button { font-weight: 700; }
button[aria-pressed="true"] { background: var(--ink); color: var(--surface); }
label { display: flex; align-items: center; gap: 0.8rem; font-weight: 700; }
label > span { flex: none; }
p { font-size: 0.85rem; }
