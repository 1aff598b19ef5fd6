.page { display: grid; gap: 1.1rem; max-width: 92rem; margin-inline: auto; padding: 1.1rem 1.4rem 3rem; }

header { display: flex; flex-wrap: wrap; align-items: center; gap: 0.5rem 0.9rem; }
.title { flex: 1 1 14rem; }
h1 { font-size: 1.6rem; line-height: 1.2; }

/* The look's warning color is too like this page's paper to be noticed alone. */
.alert { border: 2px solid var(--outline); font-weight: 700; }

main, .controls, .results { display: grid; grid-template-columns: minmax(0, 1fr); align-items: start; gap: 1.1rem; }

@media (max-width: 30rem) {
  .page { gap: 0.6rem; padding: 0.8rem 0.8rem 2rem; }
  h1 { font-size: 1.25rem; }
  .title p { font-size: 0.85rem; }
}

/* Here the scoreboard sticks to the top, so a control that gets the focus has to clear its four rows. */
@media (width < 52rem) and (height > 36rem) {
  .controls :global(:is(input, textarea, button)) { scroll-margin-top: 24rem; }
}

@media (min-width: 52rem) {
  main { grid-template-columns: 19rem minmax(0, 1fr); }
  .controls { position: sticky; top: 0.75rem; max-height: calc(100dvh - 1.5rem); overflow-y: auto; }
}

/* A printout is just the note for councillors. */
@media print {
  main { display: block; }
  .alert, .controls, .title p, header :global(.toolbar), .results > :global(:not(.briefing)) { display: none; }
}
