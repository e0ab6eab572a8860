.stage {
  grid-area: stage;
  position: relative;
  display: grid;
  grid-template: minmax(0, 1fr) / minmax(0, 1fr);
  gap: 0.5rem;
}

.stage.four { grid-template: repeat(2, minmax(0, 1fr)) / repeat(2, minmax(0, 1fr)) }

figure {
  position: relative;
  display: grid;
  grid-template: minmax(0, 1fr) auto / minmax(0, 1fr);
  overflow: hidden;
  margin: 0;
  border-radius: 1.1rem;
  background: var(--cream);
  box-shadow: 1px 3px 6px rgb(0 0 0 / 0.3);
}

/* A caption keeps its height whatever it says, so the picture above it never jumps. */
figcaption {
  height: 3.1rem;
  overflow: hidden;
  margin: 0;
  padding: 0.3rem 0.7rem 0;
  color: var(--ink);
}

h2 { margin: 0; font-size: 0.95rem; font-weight: 800; letter-spacing: 0; line-height: 1.3 }
h2 small { margin-left: 0.3rem; color: #6d574c; font-size: 0.8rem; font-weight: 400 }

.note, .hint, .verdict {
  display: block;
  min-height: 0;
  margin: 0;
  padding: 0;
  font-size: 0.78rem;
  line-height: 1.25;
  text-align: left;
  white-space: normal;
}

.hint { color: #a3205a; font-weight: 700 }

/* With two things to say, the first runs on from the heading. */
.crowded { line-height: 0.8rem }
.crowded :is(h2, .hint) { display: inline; margin-right: 0.4rem; line-height: inherit }
.crowded .note { line-height: inherit }

.verdict { color: #14674f }

.parted {
  color: #b3141f;
  text-decoration: underline dotted;
  text-underline-offset: 0.2em;
  cursor: zoom-in;
}

.duck-news {
  position: absolute;
  grid-area: 1 / 1 / 2 / 2;
  bottom: 0.4rem;
  left: 0.4rem;
  display: grid;
  justify-items: start;
  gap: 0.25rem;
  pointer-events: none;
}

.fate {
  display: flex;
  align-items: center;
  gap: 0.25rem;
  margin: 0;
  padding: 0.15rem 0.65rem 0.2rem 0.35rem;
  border-radius: 1rem;
  background: var(--cream);
  box-shadow: var(--clay-edge);
  font-size: 0.8rem;
  font-weight: 700;
}

.fate :global(.figurine) { width: 1.4rem; height: 1.4rem }
.afloat { background: #1769b0; color: white }
.on_fire { background: #c9380b; color: white }

@media (max-width: 78rem) {
  figcaption { height: 3.9rem }
  .duck-news { bottom: 0.1rem; left: 0.1rem }
  .fate { padding: 0 0.5rem 0.1rem 0.25rem; font-size: 0.7rem }
  .fate :global(.figurine) { width: 1rem; height: 1rem }
}

@media (max-width: 40rem) {
  figcaption { height: 4.7rem; padding: 0.2rem 0.5rem 0 }
  h2 { font-size: 0.82rem; line-height: 1.15 }
  h2 small { display: block; margin: 0; font-size: 0.7rem }
  .note, .hint, .verdict { font-size: 0.7rem }
}
