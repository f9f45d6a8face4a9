.plan { display: grid; gap: 8px; justify-items: start }

.layer { display: flex; align-items: center; gap: 7px; color: var(--faint); font-size: 12px }

.slots {
  display: grid;
  grid-auto-columns: var(--plan-cell);
  grid-auto-rows: var(--plan-cell);
  gap: 2px;
}

button {
  display: block;
  min-width: 0;
  min-height: 0;
  padding: 0;
  border: 1px solid transparent;
  border-radius: 5px;
  font-size: calc(var(--plan-cell) * 0.62);
  font-weight: 700;
  line-height: 1;
  text-align: center;
  cursor: pointer;
}

.vacant { border-color: rgb(190 245 230 / 0.5); background: rgb(190 245 230 / 0.07) }
.given { background: var(--stone) }
.filled { background: var(--ivory) }
.hopeless { border-color: #ff9f38; background: #54330c; color: #ffb765 }
.disagreeing { background: #c81e32; color: white }
.pointed { box-shadow: 0 0 0 1.5px white }
button[aria-pressed="true"] { box-shadow: 0 0 0 1px var(--felt), 0 0 0 3px var(--gold); z-index: 1 }
