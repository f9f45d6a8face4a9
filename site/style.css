@import "stet/look";

@palette { color: #e2b65a }

:root {
  --felt: #0b2224;
  --panel: #0f2d2f;
  --line: #24494a;
  --ink: #f1ece0;
  --faint: #9dbab5;
  --gold: #f0c868;
  --font-heading: "Iowan Old Style", "Palatino Linotype", Palatino, Georgia, serif;
}

body { margin: 0 }

.page { display: grid; grid-template-rows: auto minmax(0, 1fr); height: 100dvh; background: var(--felt); color: var(--ink) }
#block { display: block; width: 100%; height: 100% }
