canvas { display: block; width: 100%; height: 100%; cursor: crosshair; touch-action: none }
canvas.movable { cursor: grab }

.pane { position: relative; min-height: 0 }
canvas:focus-visible { outline-offset: -3px }

/* The sight, for someone who's using the keyboard. */
.pane:has(canvas:focus-visible)::after {
  content: "";
  position: absolute;
  inset: calc(50% - 0.5rem);
  border: 3px solid var(--ink);
  border-radius: 50%;
  box-shadow: 0 0 0 2px white;
  pointer-events: none;
}

.zoom :global(button) { background: var(--cream); box-shadow: var(--clay-edge) }

@media (max-width: 40rem) {
  .zoom { display: none }
}
