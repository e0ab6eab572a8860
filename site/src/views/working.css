/* It takes no room and no clicks, so a stroke goes on under it. */
div {
  position: fixed;
  inset: 0;
  z-index: 2;
  display: grid;
  place-items: center;
  pointer-events: none;
}

p {
  margin: 0;
  padding: 0.7rem 1.5rem 0.9rem;
  border-radius: 1.1rem;
  background: var(--ink);
  box-shadow: var(--clay-edge);
  color: var(--cream);
  font-size: 1.3rem;
  font-weight: 800;
}
