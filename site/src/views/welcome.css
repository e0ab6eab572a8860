.welcome {
  grid-area: stage;
  z-index: 1;
  place-self: end start;
  width: 19.5rem;
  max-width: calc(100% - 1.6rem);
  margin: 0.8rem;
  padding: 1rem 1.1rem 1.2rem;
}

h2 { margin: 0; font-size: 1.3rem; font-weight: 800 }
ol { display: grid; gap: 0.4rem; margin: 0.6rem 0 0.9rem; padding: 0 }

li {
  display: flex;
  align-items: center;
  gap: 0.6rem;
  margin: 0;
  font-size: 0.92rem;
  line-height: 1.25;
}

li :global(.figurine) { flex: none; width: 2.4rem; height: 2.4rem }
.row { --gap: 0.5rem }

@media (max-width: 56rem) {
  .welcome { width: 26rem; padding: 0.7rem 0.9rem 0.9rem }
  h2 { font-size: 1.1rem }
  ol { gap: 0.1rem; margin: 0.2rem 0 0.5rem }
  li :global(.figurine) { width: 1.9rem; height: 1.9rem }
}
