.tender { width: min(29rem, 100vw); max-width: none; }
.tender::backdrop { background: #14172b33; backdrop-filter: none; }

header { display: flex; align-items: center; justify-content: space-between; }
section { display: grid; grid-template-columns: minmax(0, 1fr); gap: 0.45rem; outline: none; }
h3 { font-size: 1rem; }
p { font-size: 0.85rem; }

.item { display: flex; flex-direction: row; align-items: center; gap: 0.4rem; }
input { flex: 1; min-width: 0; text-overflow: ellipsis; }
select { flex: none; width: 6.2rem; }
.item button { flex: none; }
