.tender { width: min(35rem, 100vw); max-width: none; color: var(--ink); }
.tender::backdrop { background: #14172b33; backdrop-filter: none; }

header { display: flex; align-items: center; justify-content: space-between; }
section { display: grid; grid-template-columns: minmax(0, 1fr); gap: 0.45rem; outline: none; }
h3 { font-size: 1rem; }
p { font-size: 0.85rem; }

.item { display: flex; flex-direction: row; align-items: center; gap: 0.4rem; }
input { flex: 1; min-width: 0; text-overflow: ellipsis; }
select { flex: none; width: 6.2rem; }
.item button { flex: none; }

/* On a phone, a criterion's name gets a line of its own. */
@media (max-width: 30rem) {
  .quality { flex-wrap: wrap; justify-content: end; margin-bottom: 0.5rem; }
  .quality input { flex-basis: 85%; }
}
