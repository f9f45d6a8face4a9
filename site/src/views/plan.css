.plan { display: grid; grid-template-columns: repeat(3, auto); color: var(--faint); font-size: 11px; line-height: 1 }

.layer { display: grid; grid-area: auto / 1 / auto / -1; grid-template-columns: subgrid; align-items: center }
.layer + .layer { margin-top: 8px }
.layer-name { margin-right: 6px; color: var(--gold); white-space: nowrap }
.letters { grid-column: 3; grid-auto-flow: column; grid-auto-columns: var(--plan-cell); margin-bottom: 4px }
.row-numbers { grid-auto-rows: var(--plan-cell); padding-inline: 5px; border-left: 1px solid #3c6664 }
.letters, .row-numbers { display: grid; place-items: center; gap: 2px }

.slots {
  display: grid;
  grid-auto-columns: var(--plan-cell);
  grid-auto-rows: var(--plan-cell);
  gap: 2px;
}

button {
  position: relative;
  display: block;
  min-width: 0;
  min-height: 0;
  padding: 0;
  border: 1px solid transparent;
  border-radius: 5px;
  font-size: calc(var(--plan-cell) * 0.62);
  font-weight: 700;
  line-height: 1;
  text-align: center;
  cursor: pointer;
}

.vacant { border-color: rgb(190 245 230 / 0.5); background: rgb(190 245 230 / 0.07) }
.given { background: var(--stone) }
.filled { background: var(--ivory) }
.hopeless { border-color: #ff9f38; background: #54330c; color: #ffb765 }
.disagreeing { background: #c81e32; color: white }
.pointed { box-shadow: 0 0 0 1.5px white }
button[aria-pressed="true"] { box-shadow: 0 0 0 1px var(--felt), 0 0 0 3px var(--gold); z-index: 1 }
.ways { color: #d5f7ec }

/* It sits on the corner, since the slot may have a count or a warning too. */
.guess {
  position: absolute;
  inset: -0.5em -0.5em auto auto;
  z-index: 2;
  min-width: 1.25em;
  border-radius: 99px;
  background: var(--guess);
  box-shadow: 0 0 0 1px white;
  color: white;
  font-size: 0.74em;
  line-height: 1.25;
  pointer-events: none;
}

/* A theme would take away the fills and shadows, so the slots use its colors, and differ by shape. */
@media (forced-colors: active) {
  button { forced-color-adjust: none; border-color: CanvasText; outline-color: CanvasText }
  .vacant { border-color: CanvasText; background: Canvas }
  .given { background: repeating-linear-gradient(45deg, CanvasText 0 2px, Canvas 2px 5px) }
  .filled, .disagreeing { background: CanvasText; color: Canvas }
  .disagreeing { border-radius: 50% }
  .hopeless { border: 3px double CanvasText; background: Canvas; color: CanvasText }
  .pointed { box-shadow: 0 0 0 1.5px CanvasText }
  button[aria-pressed="true"] { box-shadow: 0 0 0 1px Canvas, 0 0 0 4px Highlight }
  .ways { color: CanvasText }
  .guess { background: Canvas; box-shadow: 0 0 0 1px CanvasText; color: CanvasText }
}

@media (max-width: 820px) {
  .plan { font-size: 9px }
  .layer + .layer { margin-top: 6px }
  .layer-name { margin-right: 2px }
  .row-numbers { padding-inline: 3px }
  .long { display: none }
}
