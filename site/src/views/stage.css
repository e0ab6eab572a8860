.stage {
  grid-area: stage;
  position: relative;
  display: grid;
  grid-template: minmax(0, 1fr) / minmax(0, 1fr);
  gap: 0.5rem;
}

.stage.four { grid-template: repeat(2, minmax(0, 1fr)) / repeat(2, minmax(0, 1fr)) }

figure {
  position: relative;
  display: grid;
  grid-template: minmax(0, 1fr) auto / minmax(0, 1fr);
  overflow: hidden;
  margin: 0;
  border-radius: 1.1rem;
  background: var(--cream);
  box-shadow: 1px 3px 6px rgb(0 0 0 / 0.3);
}
