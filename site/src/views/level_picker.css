.picker { width: min(760px, 100vw - 24px); max-width: none }

header { display: flex; align-items: center; gap: 12px; margin-bottom: 12px }
h2, p { margin: 0 }
p { margin-right: auto; color: var(--faint) }

.levels { display: grid; grid-template-columns: repeat(auto-fill, minmax(min(150px, 30%), 1fr)); gap: 8px }

.levels button {
  position: relative;
  display: grid;
  justify-items: center;
  gap: 0;
  padding: 6px 4px 8px;
  border: 1.5px solid var(--line);
  border-radius: 12px;
  background: var(--felt);
  cursor: pointer;
}

.levels button:hover { background: var(--muted) }
.levels button[aria-current="true"] { border-color: var(--gold) }
canvas { width: 100%; max-width: 150px; aspect-ratio: 150 / 112 }
strong { font-size: min(1em, 3.3vw); white-space: nowrap }
small { color: var(--faint) }

.badge-place { position: absolute; top: 6px; right: 8px }
.medal :global(svg) { width: 1.3em; height: 1.3em; fill: currentColor }
.gold { color: var(--gold) }
.silver { color: #c3ced6 }

/* With only one color for both stars, silver is hollow. */
@media (forced-colors: active) {
  .levels button[aria-current="true"] { border-color: Highlight; background: Highlight; outline-color: CanvasText }
  small, .gold, .silver { color: inherit }
  .silver :global(svg) { fill: none }
}
