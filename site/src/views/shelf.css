.shelf {
  grid-area: shelf;
  display: grid;
  grid-template-columns: 4.7rem 4.7rem;
  grid-auto-rows: minmax(3.6rem, 1fr);
  overflow-y: auto;
  margin-right: 0.7rem;
  padding: 0.3rem 0 0;
  border-radius: 1.1rem;
  background: #17474b;
  box-shadow: inset 2px 4px 10px rgb(0 0 0 / 0.35);
}

button {
  display: grid;
  grid-template: minmax(0, 1fr) auto / minmax(0, 1fr);
  gap: 0;
  padding: 0;
  border-radius: 0;
  outline-offset: -3px;
  cursor: pointer;
}

button:last-child { grid-column: span 2 }

button :global(.figurine) {
  width: 100%;
  height: 100%;
  max-height: 4.7rem;
  align-self: end;
  object-fit: contain;
  translate: 0 7%;
  transition: translate 0.15s, rotate 0.15s;
}

button:hover :global(.figurine) { rotate: -5deg }
button[aria-pressed="true"] :global(.figurine) { translate: 0 -6%; rotate: -12deg }

button[aria-pressed="true"] {
  background: radial-gradient(closest-side, rgb(255 226 140 / 0.4), transparent);
}

/* The labels join up to make the planks. */
span {
  padding: 0.15rem 0 0.25rem;
  background: #dcae78;
  box-shadow: inset 0 2px 1px rgb(255 255 255 / 0.4), inset 0 -3px 2px rgb(90 40 10 / 0.3);
  color: var(--ink);
  font-size: 0.74rem;
  font-weight: 700;
  text-align: center;
  white-space: nowrap;
}

button[aria-pressed="true"] span { background: #ffd226 }

@media (max-width: 56rem) {
  .shelf {
    margin: 0;
    grid-template: 4.6rem / none;
    grid-auto-flow: column;
    grid-auto-columns: minmax(4.9rem, 1fr);
    overflow: auto hidden;
  }

  button:last-child {
    grid-column: auto;
    position: sticky;
    right: 0;
    background-color: #17474b;
    box-shadow: -3px 0 6px rgb(0 0 0 / 0.35);
  }
}
