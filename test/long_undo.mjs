#!/usr/bin/env node
// Undo goes back just 1,000 moves. A page test takes minutes over so many presses.
import assert from "node:assert/strict";
import { withTab } from "./support/chromium.mjs";

// Runs in the page. Presses a button until it's disabled, or `most` times, and says how often.
async function pressOften(label, most) {
  const button = document.querySelector(`[aria-label="${label}"]`);
  let presses = 0;
  for (; presses < most && !button.disabled; presses++) {
    button.click();
    await new Promise(done => setTimeout(done));
  }
  return presses;
}

const facesOfNet = () => ["top", "bottom", "north", "south", "east", "west"]
  .map(side => document.querySelectorAll(`.face-${side} .shown circle`).length);

await withTab({ "prefers-reduced-motion": "reduce" }, async tab => {
  await tab.click('[aria-label="Die 2"]');
  assert.equal(await tab.run(pressOften, "Roll up", 1001), 1001);
  assert.equal(await tab.run(pressOften, "Undo", 1001), 1000);
  assert.deepEqual(await tab.run(facesOfNet), [8, 1, 1, 4, 0, 7]);
});
