@import "stet/look";

@palette { color: #e2b65a }

:root {
  --felt: #0b2224;
  --panel: #0f2d2f;
  --line: #24494a;
  --ink: #f1ece0;
  --faint: #9dbab5;
  --gold: #f0c868;
  --good: #4fd6a0;
  --bad: #ff7580;
  --guess: #5b3df0;
  --ivory: #f8f2e1;
  --stone: #a9bac8;
  --font-heading: "Iowan Old Style", "Palatino Linotype", Palatino, Georgia, serif;
  --tray-height: 124px;
  --tray-die: 72px;
  --plan-cell: 24px;
  --pad-button: 42px;
  --pad-die: clamp(96px, 100dvh - 520px, 168px);
  --pad-gap: 6px;
  --net-cell: 76px;
  --net-face: clamp(40px, 7.5dvh, 62px);
  --net-gap: 18px;
  --net-text: 12px;
  --note-text: 14px;
}

body { margin: 0 }

.page {
  --background: var(--felt);
  --card: var(--panel);
  --popover: #143a3b;
  --secondary: #1f4b4b;
  --muted: #173f40;
  --accent: #275958;
  --border: var(--line);
  --muted-foreground: #b4ccc8;
  display: grid;
  grid-template: auto minmax(0, 1fr) / minmax(0, 1fr);
  height: 100dvh;
  min-height: 600px;
  background: var(--felt);
  color: var(--ink);
}

.page > header {
  display: flex;
  align-items: center;
  gap: 8px;
  padding: 8px 16px;
  border-bottom: 1px solid var(--line);
  background: var(--panel);
}

h1 { margin: 0 10px 0 0; color: var(--gold); font-size: 22px; white-space: nowrap }

.tools { display: flex; gap: 2px; margin-left: auto }

.tool { padding-inline: 10px }

/* Where colors are forced, the look gives a pressed button text that needs its own background. */
@media (forced-colors: none) {
  .tool[aria-pressed="true"]:not(:hover) { background: none; box-shadow: none }
}

/* Unless its own color changes, Chromium leaves a tool's name gray after the tool is enabled. */
@media (forced-colors: active) {
  .tool:disabled { color: GrayText }
}

@media (max-width: 1180px) {
  .tool-name { display: none }
}

main {
  display: grid;
  grid-template:
    "totals hand" auto
    "scene hand" minmax(0, 1fr)
    "shelf hand" auto
    / minmax(0, 1fr) auto;
}

.scene {
  grid-area: scene;
  position: relative;
  background: radial-gradient(closest-side, #16403f, transparent);
}

.totals { grid-area: totals; padding: 10px 16px 0 }
.stage { position: absolute; inset: 0 0 34px }
.advice { position: absolute; inset: auto 8px 8px; pointer-events: none }
.map { position: absolute; top: 12px; left: 16px }
.view-buttons { position: absolute; top: 12px; right: 16px; display: flex; gap: 4px }
.opener { min-width: 7.5em }
.shelf { grid-area: shelf; border-top: 1px solid var(--line); background: var(--panel) }
.rail { display: flex; align-items: center; justify-content: end; gap: 8px; padding: 6px 12px 0 }
.legend { margin: 0 auto 0 0; color: var(--faint); font-size: var(--net-text); line-height: 1.2 }

aside {
  grid-area: hand;
  display: grid;
  place-items: center;
  align-content: space-evenly;
  padding: 4px 14px;
  border-left: 1px solid var(--line);
  background: var(--panel);
}

.rules { margin: 0; padding-left: 1.4em; color: var(--faint); font-size: 14px; line-height: 1.6 }
.rules li { margin: 0 }
.rules ::marker { color: var(--gold); font-weight: 700 }

@media (max-height: 740px) {
  .rules { display: none }
}

/* On a narrow screen the hand moves below the tray, and everything is smaller. */
@media (max-width: 820px) {
  :root {
    --tray-height: 88px;
    --tray-die: 42px;
    --plan-cell: 17px;
    --pad-button: 36px;
    --pad-die: clamp(64px, min(22vw, 13dvh), 120px);
    --pad-gap: 1px;
    --net-cell: clamp(36px, 11.5vw, 64px);
    --net-face: clamp(26px, min(8.6vw, 4.1dvh), 44px);
    --net-gap: 14px;
    --net-text: 10px;
    --note-text: clamp(11px, 3vw, 12px);
  }

  .page { min-height: 640px }
  .page > header { gap: 4px; padding: 0 8px }
  .level { min-height: 32px; padding: 0 10px }
  .tools { gap: 0; min-width: 0 }
  .tool { flex: 0 1 auto; width: clamp(24px, 16px + 3.4vw, 36px); min-width: 0; min-height: 40px; padding-inline: 0 }

  /* A long number goes on a second line. */
  .deal {
    min-width: min-content;
    max-width: 54px;
    min-height: 32px;
    padding: 0 5px;
    font-size: 12px;
    line-height: 1.1;
    white-space: normal;
  }

  main { grid-template: "totals" auto "scene" minmax(0, 1fr) "shelf" auto "hand" auto / minmax(0, 1fr) }

  .totals { padding: 6px 6px 0 }
  .stage { inset: 30px 0 30px 66px }
  .map { top: 4px; left: 6px }
  .view-buttons { top: 6px; right: 6px; gap: 0 }
  .opener { min-width: 0 }
  .advice { inset: auto 4px 3px }
  .rail { padding: 3px 6px 0 }
  .rules { display: none }

  aside {
    grid-auto-flow: column;
    justify-content: space-evenly;
    padding: 2px;
    border-top: 1px solid var(--line);
    border-left: 0;
  }
}

@media (max-width: 600px) {
  h1 { position: absolute; clip-path: inset(50%) }
}

/* On a phone, the level's button makes room for the deal's. */
@media (max-width: 420px) {
  .page > header { gap: 3px; padding: 0 4px }
  .level { padding: 0 6px; font-size: 13px }
  .level svg { display: none }
}
