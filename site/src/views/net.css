.net {
  display: grid;
  grid-template-areas:
    ".    above .     ."
    "left front right back"
    ".    below .     .";
  grid-template-columns: repeat(4, var(--net-cell));
  gap: var(--net-gap) 4px;
  margin: 0;
  padding: 0 0 var(--net-gap);
  list-style: none;
}

li { position: relative; display: grid; justify-items: center; margin: 0 }

.name { color: var(--faint); font-size: var(--net-text); line-height: 1.35 }

svg, .blank { box-sizing: border-box; width: var(--net-face); height: var(--net-face); border-radius: 16% }
svg { background: var(--ivory) }
.wanted { opacity: 0.6 }
.blank { border: 1.5px dashed #3c6664 }

.need {
  position: absolute;
  top: calc(100% - 4px);
  padding: 0 6px;
  border: 1px solid #5d8986;
  border-radius: 99px;
  background: #1b4445;
  color: white;
  font-size: var(--net-text);
  font-weight: 700;
  line-height: 1.4;
  white-space: nowrap;
}

.need small { color: inherit; font-size: 0.88em; font-weight: 400 }
.met { border-color: var(--good); background: #12664a }
.unmet { border-color: var(--bad); background: #a8182a }

.unfolded { position: relative }

/* It sits in the corner that the cross leaves free. */
.caption {
  position: absolute;
  inset: calc(var(--net-face) / 2) 0 auto 50%;
  margin: 0;
  color: var(--gold);
  font-size: calc(var(--net-text) + 2px);
  font-weight: 600;
  text-align: center;
}

@media (max-width: 820px) {
  .need { top: calc(100% - 1px); padding: 0 4px }
  .need small { display: none }
}
