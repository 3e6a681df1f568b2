#!/usr/bin/env node
// When the browser's graphics restart, its canvases come back blank, and have to be painted again.
import assert from "node:assert/strict";
import { sleep, withGame } from "./chromium.mjs";

// Chromium would give up after a few restarts.
const flags = ["--disable-gpu-process-crash-limit"];

const pictures = () => [...document.querySelectorAll("canvas")].map((canvas) => canvas.toDataURL());
const saved = () => JSON.stringify(localStorage);

// Returns a second after the last canvas has been restored.
async function restartGraphics(tab) {
  await tab.run(() => {
    window.unrestored = new Set(document.querySelectorAll("canvas"));
    addEventListener("contextrestored", (event) => unrestored.delete(event.target), true);
  });

  await tab.toBrowser("Browser.crashGpuProcess");
  await tab.until(() => unrestored.size === 0);
  await sleep(1000);
}

async function expectToComeBack(tab, name) {
  const [before, progress] = [await tab.run(pictures), await tab.run(saved)];
  await restartGraphics(tab);
  const same = (await tab.run(pictures)).map((picture, at) => picture === before[at]);
  assert.deepEqual(same, before.map(() => true), `${name}: which canvases came back: ${same}`);
  assert.equal(await tab.run(saved), progress);
}

await withGame({ flags }, async (tab) => {
  for (const button of ["Mornings", "Morning 3,", "Grid", "Closer"]) await tab.click(button);
  await tab.press(..."st");
  await expectToComeBack(tab, "morning 3, closer, with the grid and two rings");
});
