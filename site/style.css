@import "stet/look";

@palette { color: #e2b65a }

:root {
  --felt: #0b2224;
  --panel: #0f2d2f;
  --line: #24494a;
  --ink: #f1ece0;
  --faint: #9dbab5;
  --gold: #f0c868;
  --ivory: #f8f2e1;
  --stone: #a9bac8;
  --font-heading: "Iowan Old Style", "Palatino Linotype", Palatino, Georgia, serif;
  --tray-height: 132px;
  --tray-die: 72px;
  --plan-cell: 24px;
}

body { margin: 0 }

.page {
  display: grid;
  grid-template: auto minmax(0, 1fr) / minmax(0, 1fr);
  height: 100dvh;
  min-height: 600px;
  background: var(--felt);
  color: var(--ink);
}

.page > header {
  display: flex;
  align-items: center;
  gap: 8px;
  padding: 8px 16px;
  border-bottom: 1px solid var(--line);
  background: var(--panel);
}

h1 { margin: 0 10px 0 0; color: var(--gold); font-size: 22px; white-space: nowrap }

main {
  display: grid;
  grid-template:
    "scene" minmax(0, 1fr)
    "shelf" auto
    / minmax(0, 1fr);
}

.scene {
  grid-area: scene;
  position: relative;
  background: radial-gradient(closest-side, #16403f, transparent);
}

.stage { position: absolute; inset: 0 }
.map { position: absolute; top: 12px; left: 16px }
.view-buttons { position: absolute; top: 12px; right: 16px; display: flex; gap: 4px }
.opener { min-width: 7.5em }
.shelf { grid-area: shelf; border-top: 1px solid var(--line); background: var(--panel) }
