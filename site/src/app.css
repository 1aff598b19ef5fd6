.page { display: grid; gap: 1.1rem; max-width: 92rem; margin-inline: auto; padding: 1.1rem 1.4rem 3rem; }

header { display: flex; flex-wrap: wrap; align-items: center; gap: 0.5rem 0.9rem; }
.title { flex: 1 1 14rem; }
h1 { font-size: 1.6rem; line-height: 1.2; }

.bids { display: grid; grid-template-columns: repeat(auto-fill, minmax(13.2rem, 1fr)); gap: 1rem; }
