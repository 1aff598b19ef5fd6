.scoreboard {
  position: sticky;
  top: 0;
  z-index: 2;
  display: grid;
  grid-template-columns: repeat(auto-fit, minmax(min(9rem, 45%), 1fr));
  gap: 0.4rem;
  margin: -0.5rem 0;
  padding: 0.5rem 0;
  background: var(--paper);
  list-style: none;
}

li {
  display: grid;
  grid-template-columns: auto minmax(0, 1fr);
  align-items: center;
  column-gap: 0.4rem;
  margin: 0;
  padding: 0.3rem 0.5rem;
  border: 2px solid transparent;
  border-radius: 12px;
  background: var(--bidder);
  color: var(--navy);
  font-size: 0.78rem;
  line-height: 1.3;
}

.winner { border-color: var(--ink); }
li > :global(svg) { --sweeper-width: 2.6rem; grid-row: span 2; }
b { overflow: hidden; text-overflow: ellipsis; white-space: nowrap; }
.limit { grid-column: 1 / -1; font-weight: 700; }

@media (max-height: 36rem) {
  .scoreboard { position: static; }
}

@media (min-width: 52rem) {
  .scoreboard { display: none; }
}
