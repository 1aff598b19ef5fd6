.all-weights, form { display: grid; grid-template-columns: minmax(0, 1fr); gap: 0.45rem; }
form { padding-bottom: 0.4rem; }
label { color: var(--ink); font-weight: 700; }

ol { margin: 0; padding-inline-start: 1.3rem; }
li { margin: 0; white-space: pre-wrap; }
ol, p { font-size: 0.85rem; line-height: 1.35; overflow-wrap: anywhere; }
p { font-weight: 600; }

/* However long a paste and the entry that's quoted from it, both fit below a phone's scoreboard. */
textarea, p { max-height: 7lh; overflow-y: auto; }
textarea { min-height: 0; resize: none; }
