.pad {
  display: grid;
  grid-template:
    var(--pad-button) var(--pad-die) var(--pad-button)
    / var(--pad-button) var(--pad-die) var(--pad-button);
  place-items: center;
  gap: var(--pad-gap);
}

button {
  width: var(--pad-button);
  height: var(--pad-button);
  min-width: 0;
  min-height: 0;
  border-radius: 50%;
  touch-action: manipulation;
}

.palm {
  display: grid;
  place-items: center;
  width: 100%;
  height: 100%;
  border-radius: 50%;
  background: radial-gradient(closest-side, #1d4f4c, #123738);
  color: var(--faint);
  font-size: 0.9em;
  text-align: center;
}

.palm :global(canvas) { width: 100%; height: 100%; cursor: grab; touch-action: none }
