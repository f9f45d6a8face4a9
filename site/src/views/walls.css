.walls { display: grid; grid-template-columns: repeat(6, minmax(0, 150px)); justify-content: center; gap: 6px }

button {
  --tone: #8fd0e8;
  position: relative;
  display: grid;
  grid-template-areas: "name sum" "remark sum";
  justify-content: space-between;
  align-items: center;
  gap: 0 4px;
  padding: 6px 10px 9px;
  overflow: hidden;
  border: 1px solid var(--line);
  border-radius: 10px;
  background: var(--panel);
  line-height: 1.25;
  white-space: nowrap;
  cursor: pointer;
}

button:hover { border-color: #8fd0e8 }
.met { --tone: var(--good); background: #103c34 }
.over, .short { --tone: var(--bad); background: #3a1c23 }

.name { grid-area: name; font-size: 13px; font-weight: 600 }
.remark { grid-area: remark; color: var(--tone); font-size: 11px }
.sum { grid-area: sum; font-size: 15px; font-variant-numeric: tabular-nums }
.sum b { color: var(--tone); font-size: 19px }

.bar {
  position: absolute;
  bottom: 0;
  left: 0;
  height: 3px;
  background: var(--tone);
  transition: width 0.25s;
}

@media (max-width: 1180px) {
  .walls { gap: 3px }
  button { grid-template-areas: "name" "sum"; justify-content: center; justify-items: center; padding: 3px 0 6px }
  .name, .sum { font-size: 12px }
  .sum b { font-size: 14px }
  .remark { position: absolute; opacity: 0 }
}
