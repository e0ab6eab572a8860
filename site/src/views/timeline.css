.timeline {
  position: relative;
  flex: 1;
  display: grid;
  align-content: center;
  gap: 0.45rem;
  min-width: 6rem;
  height: 2.8rem;
  padding: 0 0.3rem;
  margin-left: 0.4rem;
}

.lane { position: relative; height: 0.5rem; border-radius: 1rem; background: #5fd9b8 }

.parted {
  position: absolute;
  inset: 0;
  border-radius: 1rem;
  background: repeating-linear-gradient(115deg, #f59a7c 0 6px, #d9775c 6px 12px);
}

b {
  position: absolute;
  top: -0.25rem;
  left: -0.5rem;
  width: 1rem;
  border-radius: 50%;
  background: #e11d2e;
  box-shadow: 0 0 0 1.5px white;
  color: white;
  font-size: 0.7rem;
  line-height: 1rem;
  text-align: center;
}

input {
  position: absolute;
  inset: 0;
  width: 100%;
  height: 100%;
  margin: 0;
  appearance: none;
  background: none;
  cursor: ew-resize;
}

input::-webkit-slider-runnable-track { height: 100%; background: none }
input::-moz-range-track { background: none }

input::-webkit-slider-thumb {
  appearance: none;
  width: 0.6rem;
  height: 2.8rem;
  margin: 0;
  border: none;
  border-radius: 1rem;
  background: var(--cream);
  box-shadow: var(--clay-edge);
}

input::-moz-range-thumb {
  width: 0.6rem;
  height: 2.8rem;
  border: none;
  border-radius: 1rem;
  background: var(--cream);
  box-shadow: var(--clay-edge);
}

.counter {
  width: 8rem;
  margin: 0;
  color: var(--cream);
  font-variant-numeric: tabular-nums;
  text-align: center;
  white-space: nowrap;
}

.counter.live { flex: none; width: 5.6rem; white-space: nowrap }

@media (max-width: 40rem) {
  .counter { width: 4rem; font-size: 0.75rem; line-height: 1.2; white-space: normal }
}
