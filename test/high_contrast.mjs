#!/usr/bin/env node
// Looks at the page's pixels with the browser's colors forced, in light and in dark.
import { withTab } from "./support/chromium.mjs";

const faults = new Set();
const contrast = (a, b) => (Math.max(a, b) + 0.05) / (Math.min(a, b) + 0.05);
const spread = pixels => contrast(Math.min(...pixels), Math.max(...pixels));

// A tenth of the pixels have to differ clearly in brightness, since a player may not see hues.
const differ = (a, b) => a.filter((it, at) => contrast(it, b[at]) >= 3).length >= a.length / 10;

// The box round each match, with a margin, which may be negative.
const boxesOf = (tab, selector, margin = 0) => tab.run((selector, margin) =>
  [...document.querySelectorAll(selector)].map(it => {
    const { x, y, width, height } = it.getBoundingClientRect();
    return { x: x - margin, y: y - margin, width: width + 2 * margin, height: height + 2 * margin };
  }), selector, margin);

const pixelsOf = async (tab, selector, margin) => tab.luminances(await boxesOf(tab, selector, margin));

async function checkMonolith(tab, expect) {
  await tab.click("button.level", "[aria-label=Monolith]");
  await tab.press("h", "h", "Escape");
  for (const state of ["on", "off"]) {
    for (const pointed of ["[aria-label=Sound]", "h1"]) {
      const [{ x, y }] = await boxesOf(tab, pointed, -4);
      await tab.send("Input.dispatchMouseEvent", { type: "mouseMoved", x, y });
      const [sound] = await pixelsOf(tab, "[aria-label=Sound]", -4);
      expect(spread(sound) >= 3, `Sound can't be seen while it's ${state}`);
    }
    await tab.click("[aria-label=Sound]");
  }

  const kinds = {};
  for (const [kind, count] of [["given", 12], ["filled", 2], ["vacant", 13]]) {
    kinds[kind] = await pixelsOf(tab, `.plan .${kind}`);
    expect(kinds[kind].length === count, `there aren't ${count} ${kind} slots`);
  }
  expectDistinct(kinds, "slots", expect);

  const counts = await pixelsOf(tab, ".plan .ways", -1);
  expect(counts.length > 0 && counts.every(it => spread(it) >= 4.5), "a count of ways can't be read");
}

// Runs in the page. Gives each word and icon of the controls that are in sight, or a control's whole
// box if it has neither.
function marksOfControls() {
  const marks = [];
  for (const control of document.querySelectorAll("button, input")) {
    const boxes = [...control.querySelectorAll("svg")].map(it => it.getBoundingClientRect());
    const texts = document.createTreeWalker(control, NodeFilter.SHOW_TEXT);
    while (texts.nextNode()) {
      if (!texts.currentNode.parentElement.checkVisibility({ opacityProperty: true })) continue;
      const range = new Range();
      range.selectNode(texts.currentNode);
      boxes.push(range.getBoundingClientRect());
    }

    const drawn = boxes.filter(box => box.width > 1);
    const { left, top, width, height } = control.getBoundingClientRect();
    for (const box of drawn.length > 0 ? drawn : [new DOMRect(left - 1, top - 1, width + 2, height + 2)]) {
      const isInSight = [box.left + 2, box.right - 2].every(x =>
        control.contains(document.elementFromPoint(x, box.y + box.height / 2)));
      const name = control.ariaLabel ?? control.textContent;
      if (isInSight) marks.push({ name, least: control.disabled ? 1.5 : 3, box: box.toJSON() });
    }
  }
  return marks;
}

async function expectControlsSeen(tab, expect) {
  const marks = await tab.run(marksOfControls);
  expect(marks.length > 0, "no control is in sight");
  (await tab.luminances(marks.map(it => it.box))).forEach((pixels, at) =>
    expect(spread(pixels) >= marks[at].least, `some of "${marks[at].name}" can't be seen`));
}

// Leaves the Monolith with slots of every kind, and a guess.
async function muddle(tab) {
  const has = selector => tab.run(it => !!document.querySelector(it), selector);
  while (!await has(".plan .hopeless") || !await has(".plan .disagreeing")) {
    await tab.click(".plan .vacant", ".tray button");
  }
  await tab.press("g", "Escape");
}

async function checkMap(tab, expect) {
  const [plain, chosen] = [{}, {}];
  for (const kind of ["vacant", "given", "filled", "hopeless", "disagreeing"]) {
    const slot = `#${await tab.run(it => document.querySelector(`.plan .${it}`).id, kind)}`;
    plain[kind] = await pixelsOf(tab, `.plan .${kind}`);
    const [before] = await pixelsOf(tab, slot, 3);
    await tab.click(slot);
    expect(differ(before, (await pixelsOf(tab, slot, 3))[0]), `a chosen ${kind} slot isn't marked`);
    chosen[kind] = await pixelsOf(tab, slot);
    await expectControlsSeen(tab, expect);
    await tab.click(slot);
  }
  expectDistinct(plain, "slots", expect);
  expectDistinct(chosen, "slots that are chosen", expect);
}

async function checkOtherScreens(tab, expect) {
  const firstDie = ".tray li:first-child button";
  const [before] = await pixelsOf(tab, firstDie);
  await tab.click(firstDie);
  expect(differ(before, (await pixelsOf(tab, firstDie))[0]), "the die in the hand isn't marked");
  await expectControlsSeen(tab, expect);
  await tab.click(firstDie);

  for (const opener of ["button.level", "button.deal", "[aria-label=Help]", "[aria-label='New dice']"]) {
    await tab.click(opener);
    await expectControlsSeen(tab, expect);
    await tab.press("Escape");
  }
}

async function checkStars(tab, expect) {
  const byHand = ["Die 2", "Layer 2, B2", "Roll up", "Roll left"].map(it => `[aria-label='${it}']`);
  await tab.click("button.level", "[aria-label=Corner]", ...byHand);
  await expectControlsSeen(tab, expect);
  await tab.click("button.level", "[aria-label=Step]");
  await tab.press("h", "h");
  await tab.click("button.level", "[aria-label=Slab]", "button.level");
  const stars = { gold: await pixelsOf(tab, ".gold svg"), silver: await pixelsOf(tab, ".silver svg") };
  expectDistinct(stars, "stars", expect);
}

// `kinds` has some pictures of each kind of thing.
function expectDistinct(kinds, things, expect) {
  for (const [one, ones] of Object.entries(kinds)) {
    expect(ones.length > 0, `there are no ${one} ${things}`);
    for (const [other, others] of Object.entries(kinds)) {
      const areApart = one >= other || ones.every(a => others.every(b => differ(a, b)));
      expect(areApart, `${one} and ${other} ${things} look alike`);
    }
  }
}

for (const scheme of ["light", "dark"]) {
  const media = { "forced-colors": "active", "prefers-color-scheme": scheme, "prefers-reduced-motion": "reduce" };
  const expect = (holds, fault) => holds || faults.add(`In ${scheme}, ${fault}.`);
  await withTab(media, async tab => {
    await checkMonolith(tab, expect);
    await muddle(tab);
    for (const [width, height] of [[360, 640], [1280, 800]]) {
      await tab.resize(width, height);
      await checkMap(tab, expect);
      await checkOtherScreens(tab, expect);
    }
    await checkStars(tab, expect);
  });
}

for (const fault of faults) console.error(fault);
process.exitCode = faults.size > 0 ? 1 : 0;
