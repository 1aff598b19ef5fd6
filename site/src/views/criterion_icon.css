span {
  display: inline-grid;
  flex: none;
  place-items: center;
  width: 1.6em;
  height: 1.6em;
  border-radius: 0.5em;
  background: var(--criterion);
  color: var(--on-criterion);
}
