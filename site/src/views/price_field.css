.price-field { position: relative; min-width: 0; }
.amount { width: 100%; min-width: 0; font-weight: 700; }

/* It floats, so that nothing moves under the pointer when a click elsewhere dismisses it. */
small {
  position: absolute;
  inset: calc(100% + 4px) 0 auto;
  z-index: 1;
  padding: 0.3rem 0.5rem;
  border-radius: 8px;
  background: var(--ink);
  color: var(--surface);
  pointer-events: none;
}
