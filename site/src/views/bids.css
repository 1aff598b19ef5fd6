section { display: grid; gap: 0.8rem; }
.bids { display: grid; grid-template-columns: repeat(auto-fill, minmax(13.2rem, 1fr)); gap: 1rem; }
.row p { flex: 1 1 16rem; font-size: 0.85rem; }
