.tray {
  display: flex;
  justify-content: safe center;
  gap: 4px;
  box-sizing: border-box;
  height: var(--tray-height);
  margin: 0;
  padding: 4px 12px;
  overflow: auto hidden;
  list-style: none;
  outline: none;
  scrollbar-width: thin;
}

li { flex: 0 1 84px; min-width: 54px; margin: 0 }

.none-left { flex: auto; align-self: center; color: var(--faint); text-align: center }

button {
  display: grid;
  justify-items: center;
  align-content: center;
  gap: 2px;
  width: 100%;
  height: 100%;
  padding: 2px;
  border: 1.5px solid transparent;
  border-radius: 12px;
  cursor: pointer;
  touch-action: pan-x;
  user-select: none;
}

button:hover { background: rgb(255 255 255 / 0.06) }
button[aria-pressed="true"] { border-color: var(--gold); background: rgb(240 200 104 / 0.13) }
button :global(canvas) { width: 100%; max-width: var(--tray-die); aspect-ratio: 1 }

.numbers {
  display: grid;
  grid-auto-flow: column;
  grid-template-rows: auto auto;
  column-gap: 7px;
  padding: 3px 6px;
  border-radius: 7px;
  background: var(--ivory);
  font-size: 13px;
  font-weight: 700;
  font-variant-numeric: tabular-nums;
  line-height: 1.15;
}

.cross { display: grid; width: 100%; max-width: var(--tray-die); color: var(--guess) }
.cross :global(svg) { width: 100%; height: auto; stroke-width: 2.4; filter: drop-shadow(0 0 1px white) }
.cross, button :global(canvas) { grid-area: 1 / 1 }

.carried { position: fixed; z-index: 5; translate: -50% -50%; pointer-events: none }
.carried :global(canvas) { width: 96px; height: 96px }

@media (forced-colors: active) {
  button[aria-pressed="true"] { border-color: Highlight; background: Highlight }
  .numbers { forced-color-adjust: auto }
  .cross { forced-color-adjust: none }
}

@media (max-width: 820px) {
  .tray { padding-block: 2px }
}
