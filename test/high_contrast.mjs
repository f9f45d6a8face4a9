#!/usr/bin/env node
// Looks at the page's pixels with the browser's colors forced, in light and in dark.
import { withTab } from "./support/chromium.mjs";

const faults = new Set();
const contrast = (a, b) => (Math.max(a, b) + 0.05) / (Math.min(a, b) + 0.05);
const spread = pixels => contrast(Math.min(...pixels), Math.max(...pixels));

// A tenth of the pixels have to differ clearly in brightness, since a player may not see hues.
const differ = (a, b) => a.filter((it, at) => contrast(it, b[at]) >= 3).length >= a.length / 10;

// The box round each match, with a margin, which may be negative.
const boxesOf = (tab, selector, margin = 0) => tab.run((selector, margin) =>
  [...document.querySelectorAll(selector)].map(it => {
    const { x, y, width, height } = it.getBoundingClientRect();
    return { x: x - margin, y: y - margin, width: width + 2 * margin, height: height + 2 * margin };
  }), selector, margin);

const pixelsOf = async (tab, selector, margin) => tab.luminances(await boxesOf(tab, selector, margin));

async function checkMonolith(tab, expect) {
  await tab.click("button.level", "[aria-label=Monolith]");
  await tab.press("h", "h", "Escape");
  for (const state of ["on", "off"]) {
    const [sound] = await pixelsOf(tab, "[aria-label=Sound]", -4);
    expect(spread(sound) >= 3, `Sound can't be seen while it's ${state}`);
    await tab.click("[aria-label=Sound]");
  }

  const kinds = {};
  for (const [kind, count] of [["given", 12], ["filled", 2], ["vacant", 13]]) {
    kinds[kind] = await pixelsOf(tab, `.plan .${kind}`);
    expect(kinds[kind].length === count, `there aren't ${count} ${kind} slots`);
  }
  expectDistinct(kinds, "slots", expect);

  const counts = await pixelsOf(tab, ".plan .ways", -1);
  expect(counts.length > 0 && counts.every(it => spread(it) >= 4.5), "a count of ways can't be read");
}

// `kinds` has some pictures of each kind of thing.
function expectDistinct(kinds, things, expect) {
  for (const [one, ones] of Object.entries(kinds)) {
    expect(ones.length > 0, `there are no ${one} ${things}`);
    for (const [other, others] of Object.entries(kinds)) {
      const areApart = one >= other || ones.every(a => others.every(b => differ(a, b)));
      expect(areApart, `${one} and ${other} ${things} look alike`);
    }
  }
}

for (const scheme of ["light", "dark"]) {
  const media = { "forced-colors": "active", "prefers-color-scheme": scheme, "prefers-reduced-motion": "reduce" };
  const expect = (holds, fault) => holds || faults.add(`In ${scheme}, ${fault}.`);
  await withTab(media, async tab => {
    await checkMonolith(tab, expect);
  });
}

for (const fault of faults) console.error(fault);
process.exitCode = faults.size > 0 ? 1 : 0;
