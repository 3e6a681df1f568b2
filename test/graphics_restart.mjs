#!/usr/bin/env node
// When the browser's graphics restart, its canvases come back blank, and have to be painted again.
import assert from "node:assert/strict";
import { sleep, withGame } from "./chromium.mjs";

// Chromium would give up after a few restarts.
const flags = ["--disable-gpu-process-crash-limit"];

const pictures = () => [...document.querySelectorAll("canvas")].map((canvas) => canvas.toDataURL());
const saved = () => JSON.stringify(localStorage);

// Returns a second after the last canvas has been restored.
async function restartGraphics(tab, meanwhile) {
  await tab.run(() => {
    window.unrestored = new Set(document.querySelectorAll("canvas"));
    addEventListener("contextrestored", (event) => unrestored.delete(event.target), true);
  });

  await tab.toBrowser("Browser.crashGpuProcess");
  await meanwhile?.();
  await tab.until(() => unrestored.size === 0);
  await sleep(1000);
}

// This looks at every canvas that the page has, so it covers one that's added later.
async function expectToComeBack(tab, name, meanwhile) {
  const [before, progress] = [await tab.run(pictures), await tab.run(saved)];
  await restartGraphics(tab, meanwhile);
  const same = (await tab.run(pictures)).map((picture, at) => picture === before[at]);
  assert.deepEqual(same, before.map(() => true), `${name}: which canvases came back: ${same}`);
  assert.equal(await tab.run(saved), progress);
}

await withGame({ flags }, async (tab) => {
  for (const button of ["Mornings", "Morning 3", "Grid", "Closer"]) await tab.click(button);
  await tab.press(..."st");
  await expectToComeBack(tab, "morning 3, closer, with the grid and two rings");
});

// With reduced motion, the picture is at rest as soon as it's painted.
const media = { "prefers-reduced-motion": "reduce" };
await withGame({ width: 320, height: 568, media, flags }, async (tab) => {
  await expectToComeBack(tab, "the first screen");
  for (const dialog of ["How to play", "Mornings"]) {
    await tab.click(dialog);
    await expectToComeBack(tab, dialog);
    await tab.click("Close");
  }

  for (const button of ["Mornings", "Morning 6", "Turn right", "Hint"]) await tab.click(button);
  await expectToComeBack(tab, "a turned field with a swept key");

  // What's painted while there's nothing to paint on is lost too.
  await expectToComeBack(tab, "typing and erasing meanwhile", async () => {
    await tab.press("g");
    await tab.press("Backspace");
  });

  for (const word of ["guava", "apple", "acorn"]) await tab.press(...word, "Enter");
  await tab.until(() => document.querySelector(".ending") !== null);
  await expectToComeBack(tab, "a finished field");
});
