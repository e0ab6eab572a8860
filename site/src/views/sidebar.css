aside {
  grid-area: sidebar;
  display: grid;
  grid-template-columns: minmax(0, 1fr);
  grid-auto-rows: max-content;
  gap: 0.55rem;
  width: 16rem;
  overflow-y: auto;
  margin-left: 0.6rem;
  padding: 0.8rem 0.9rem 1rem;
}

h2 { margin: 0; font-size: 1.05rem; font-weight: 800 }
p { margin: -0.3rem 0 0; color: #6d574c; font-size: 0.84rem; line-height: 1.3 }
.pair { display: grid; grid-template-columns: 1fr 1fr; gap: 0.5rem }

.trials :global(tr) { --row-background: var(--cream) }
.trials :global(th) { background: var(--cream) }

.trials :global(:is(th, td)) {
  height: auto;
  padding: 0.3rem 0.4rem;
  font-size: 0.8rem;
  line-height: 1.2;
  white-space: normal;
}

.trials :global(tr):has(.current) { --row-background: #ffe58a; font-weight: 700 }

.trials + h2 { margin-top: 0.4rem }
canvas { width: 100%; aspect-ratio: 1; border-radius: 0.8rem }
label { font-size: 0.84rem }

.legend { display: flex; align-items: center; gap: 0.4rem; margin: 0; font-size: 0.8rem }
.legend :global(.figurine) { flex: none; width: 2rem; height: 2rem }

/* A pin fills only the top right of its picture. */
label + .legend :global(.figurine) { scale: 1.9; translate: -20% 45% }

@media (max-width: 56rem) {
  aside { width: auto; margin: 0 }
  aside > canvas { max-width: 20rem }
}
