.briefing { display: grid; grid-template-columns: minmax(0, 1fr); gap: 0.8rem; }
header { --gap: 0.4rem; }
p { max-width: 48rem; overflow-wrap: anywhere; white-space: pre-wrap; }
.briefing :global(tbody tr > :first-child) { overflow-wrap: anywhere; }

dl { display: flex; flex-wrap: wrap; gap: 0.7rem; margin: 0; }
.worth { flex: 1 1 10rem; min-width: min-content; padding: 0.7rem 0.9rem; border-radius: 12px; background: color-mix(in srgb, #7f97f5 16%, var(--surface)); }
dt { display: flex; align-items: center; gap: 0.45rem; color: var(--ink); font-size: 0.9rem; overflow-wrap: anywhere; white-space: pre-wrap; }
dd { margin: 0.2rem 0 0; font: 800 1.6rem/1.2 var(--font-heading); white-space: nowrap; }

@media print {
  .briefing { padding: 0; border: 0; print-color-adjust: exact; }
  button { display: none; }
}
