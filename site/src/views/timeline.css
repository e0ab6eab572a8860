.timeline {
  position: relative;
  flex: 1;
  display: grid;
  align-content: center;
  gap: 0.45rem;
  min-width: 6rem;
  height: 4.4rem;
  padding: 1.6rem 0.3rem 0;
  margin-left: 0.4rem;
}

.marks { position: absolute; inset: 0 0.3rem auto; height: 24px }
.spot { position: absolute; top: 0 }
.tick { position: absolute; top: 50%; width: 2px; height: 1rem; margin-left: -1px; background: var(--cream) }

/* Marks are sized in pixels, since that's how they're kept apart. */
.spot :global(.mark) {
  display: flex;
  align-items: center;
  gap: 0;
  height: 24px;
  min-height: 0;
  padding: 0 5px;
  border-radius: 6px;
  background: var(--cream);
  color: var(--ink);
  cursor: pointer;
}

/* A group looks like a stack of marks. */
.spot :global(.mark[aria-haspopup]) { box-shadow: 1px -1px 0 var(--wall), 3px -3px 0 var(--cream) }
.spot :global(.figurine) { width: 22px; height: 22px; margin: 0 -3.5px; max-width: none }
small { margin-left: 2px; color: inherit; font-size: 12px; font-weight: 700 }

.lane { position: relative; height: 0.5rem; border-radius: 1rem; background: #5fd9b8 }

.parted {
  position: absolute;
  inset: 0;
  border-radius: 1rem;
  background: repeating-linear-gradient(115deg, #f59a7c 0 6px, #d9775c 6px 12px);
}

b {
  position: absolute;
  top: -0.25rem;
  left: -0.5rem;
  width: 1rem;
  border-radius: 50%;
  background: #e11d2e;
  box-shadow: 0 0 0 1.5px white;
  color: white;
  font-size: 0.7rem;
  line-height: 1rem;
  text-align: center;
}

input {
  position: absolute;
  inset: auto 0 0;
  width: 100%;
  height: 2.8rem;
  margin: 0;
  appearance: none;
  background: none;
  cursor: ew-resize;
}

input::-webkit-slider-runnable-track { height: 100%; background: none }
input::-moz-range-track { background: none }

input::-webkit-slider-thumb {
  appearance: none;
  width: 0.6rem;
  height: 2.8rem;
  margin: 0;
  border: none;
  border-radius: 1rem;
  background: var(--cream);
  box-shadow: var(--clay-edge);
}

input::-moz-range-thumb {
  width: 0.6rem;
  height: 2.8rem;
  border: none;
  border-radius: 1rem;
  background: var(--cream);
  box-shadow: var(--clay-edge);
}

.counter {
  width: 8rem;
  margin: 0;
  color: var(--cream);
  font-variant-numeric: tabular-nums;
  text-align: center;
  white-space: nowrap;
}

.counter.live { flex: none; width: 5.6rem; white-space: nowrap }

@media (max-width: 68rem) {
  .timeline { order: -1; flex-basis: 100%; margin: 0 }
  .counter, .counter.live { flex: 1 }
}

@media (max-width: 40rem) {
  .counter, .counter.live { flex: 1 1 2.4rem; min-width: 0; font-size: 0.75rem; line-height: 1.2; white-space: normal }
}
