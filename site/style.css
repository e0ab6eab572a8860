@import "stet/look";

@palette { color: #cf2f6c; gray: warm }

:root {
  --wall: #226166;
  --cream: #fbf1de;
  --ink: #3a2622;
  --clay-edge: inset 2px 2px 2px rgb(255 255 255 / 0.55), inset -2px -4px 5px rgb(90 40 20 / 0.22), 1px 3px 5px rgb(0 0 0 / 0.25);
  --radius: 0.8rem;
  --font-sans: ui-rounded, "Nunito", "Trebuchet MS", "Liberation Sans", sans-serif;
  --font-heading: var(--font-sans);
}

body { background: var(--wall) }

.bathroom {
  display: grid;
  grid-template:
    "header header header" auto
    "shelf stage sidebar" minmax(0, 1fr)
    "shelf footer footer" auto
    / auto minmax(0, 1fr) auto;
  row-gap: 0.6rem;
  height: 100dvh;
  min-height: 32rem;
  padding: 0.6rem 0.8rem;
  background: var(--wall);
  color: var(--ink);
}

.bathroom > header {
  grid-area: header;
  display: flex;
  flex-wrap: wrap;
  align-items: center;
  gap: 0.5rem;
}

h1 {
  margin: 0 auto 0 0;
  color: var(--cream);
  font-size: 1.6rem;
  font-weight: 800;
  text-shadow: 1px 3px 0 rgb(0 0 0 / 0.25);
}

h1 em { color: #ffc4a3; font-style: normal }

.bathroom > footer {
  grid-area: footer;
  display: flex;
  align-items: center;
  gap: 0.5rem;
  min-height: 2.8rem;
}

.advice { flex: 1; margin: 0 0.3rem; color: var(--cream); font-size: 0.95rem; line-height: 1.25 }

.clay {
  flex: none;
  min-width: 2.4rem;
  height: 2.4rem;
  border: none;
  border-radius: 1.1rem 0.9rem 1.15rem 0.95rem;
  background: var(--cream);
  box-shadow: var(--clay-edge);
  color: var(--ink);
  font-weight: 700;
}

.slab .clay:not(.main) { background: #f0d9b4 }
.clay.main { padding-inline: 1.2rem; background: #d42d6e; color: white; font-size: 1.05rem }
.clay:hover:enabled { filter: brightness(1.06) }
.clay:active:enabled { scale: 1.03 0.94 }

.toasts { --toasts-inset: 4rem 1.5rem auto auto }
.slab { border-radius: 1.1rem; background: var(--cream); box-shadow: var(--clay-edge) }

/* Where the buttons would crowd it, the advice or the timeline has a row to itself. */
@media (max-width: 68rem) {
  .bathroom > footer { flex-wrap: wrap }
  .advice { order: 1; flex-basis: 100% }
}

/* On a narrow screen the floor and its controls fill the window, and the sidebar is below them. */
@media (max-width: 56rem) {
  .bathroom {
    grid-template:
      "header" 2.4rem
      "stage" max(100dvh - 18.7rem, 22rem)
      "footer" 7.1rem
      "shelf" auto
      "sidebar" auto
      / minmax(0, 1fr);
    row-gap: 0.5rem;
    height: auto;
    padding: 0.5rem;
  }

  .bathroom:not(:has(aside)) {
    grid-template-rows: 2.4rem max(100dvh - 15.4rem, 14rem) 5.4rem auto 0;
  }

  .bathroom > header { flex-wrap: nowrap; gap: 0.25rem }
  .bathroom > footer { gap: 0.3rem }
  .bathroom > footer .main { padding-inline: 0.6rem; font-size: 0.95rem }
  .advice { height: 2.3rem; font-size: 0.88rem }
  h1 { font-size: clamp(0.8rem, 4.2vw, 1.1rem); line-height: 1.05; white-space: nowrap }
  h1 em { display: block }

  .bathroom > :is(header, footer) .clay:not(.main) {
    flex: 1 1 1.9rem;
    min-width: 1.9rem;
    max-width: 2.4rem;
    padding: 0;
  }

  .bathroom > :is(header, footer) .clay:not(.main) span { display: none }
}
