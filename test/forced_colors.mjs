#!/usr/bin/env node
// With the system's forced colors on, the page loses its own. This goes by the pixels that are left.
import assert from "node:assert/strict";
import { withGame } from "./chromium.mjs";

const faults = [];

// How bright each pixel is in these boxes of the window, as WCAG measures it.
async function luminances(tab, boxes) {
  const read = async (png, boxes) => {
    const bytes = Uint8Array.from(atob(png), (byte) => byte.charCodeAt(0));
    const image = await createImageBitmap(new Blob([bytes]));
    const pen = new OffscreenCanvas(image.width, image.height).getContext("2d");
    pen.drawImage(image, 0, 0);
    const linear = (shade) => (shade <= 10 ? shade / 3294.6 : ((shade / 255 + 0.055) / 1.055) ** 2.4);
    return boxes.map(({ x, y, width, height }) => {
      const { data } = pen.getImageData(x, y, width, height);
      return Array.from({ length: data.length / 4 }, (_, at) => {
        const [r, g, b] = [...data.subarray(4 * at, 4 * at + 3)].map(linear);
        return 0.2126 * r + 0.7152 * g + 0.0722 * b;
      });
    });
  };

  return tab.run(read, await tab.screenshot(), boxes);
}

const contrast = (a, b) => (Math.max(a, b) + 0.05) / (Math.min(a, b) + 0.05);

// Takes a mark, which is a class or an ARIA state, off the matches. That has to make a plain
// difference to each of them: to 100 pixels, or a twentieth of a small one.
async function expectMarked(tab, screen, selector, mark) {
  // The next box may be marked outside its edge.
  const room = mark === "next" ? 3 : 0;
  const boxes = await tab.run((selector, room) => {
    window.matches = [...document.querySelectorAll(selector)];
    return matches.map((element) => {
      const { x, y, width, height } = element.getBoundingClientRect();
      const text = element.textContent;
      return { x: x - room, y: y - room, width: width + 2 * room, height: height + 2 * room, text };
    });
  }, selector, room);

  const setMark = (isOn) => tab.run((mark, isOn) => {
    for (const element of matches) {
      if (mark.startsWith("aria-")) element.setAttribute(mark, isOn);
      else element.classList.toggle(mark, isOn);
    }
  }, mark, isOn);

  if (boxes.length === 0) return [];
  const marked = await luminances(tab, boxes);
  await setMark(false);
  const unmarked = await luminances(tab, boxes);
  await setMark(true);
  for (const [at, pixels] of marked.entries()) {
    const changed = pixels.filter((pixel, index) => contrast(pixel, unmarked[at][index]) >= 3);
    const isPlain = changed.length >= Math.min(pixels.length / 20, 100);
    if (!isPlain) faults.push(`${screen}: "${boxes[at].text}" isn't marked ${mark}`);
  }

  return boxes.map((box) => box.text);
}

// Each piece of text in the matches has to stand out from the color that most of its box has.
async function expectLegible(tab, screen, selector) {
  const boxes = await tab.run((selector) => {
    const texts = [...document.querySelectorAll(`${selector}, ${selector} *`)]
      .filter((element) => !element.closest(".sr-only, :disabled"))
      .flatMap((element) => [...element.childNodes])
      .filter((node) => node instanceof Text && node.data.trim() !== "");
    return texts.flatMap((text) => {
      const range = new Range();
      range.selectNode(text);
      const { x, y, width, height } = range.getClientRects()[0];
      const isInView = text.parentElement.contains(document.elementFromPoint(x + 1, y + height / 2));
      return isInView ? [{ x, y, width, height, text: text.data }] : [];
    });
  }, selector);

  for (const [at, pixels] of (await luminances(tab, boxes)).entries()) {
    const ground = pixels.toSorted((a, b) => a - b)[pixels.length >> 1];
    const isLegible = pixels.some((pixel) => contrast(pixel, ground) >= 4.5);
    if (!isLegible) faults.push(`${screen}: "${boxes[at].text}" can't be read`);
  }

  return boxes.map((box) => box.text);
}

function inForcedColors(theme, size, test) {
  const media = {
    "forced-colors": "active",
    "prefers-color-scheme": theme,
    "prefers-reduced-motion": "reduce",
  };

  return withGame({ ...size, media }, test);
}

for (const theme of ["light", "dark"]) {
  await inForcedColors(theme, {}, async (tab) => {
    await tab.press(..."snow", "Enter", ..."wi");
    const marked = (selector, mark) => expectMarked(tab, theme, selector, mark);
    assert.deepEqual(await marked(".slots .typed", "typed"), ["W", "I"]);
    assert.deepEqual(await marked(".slots .next", "next"), ["N"]);
    assert.deepEqual(await marked(".keypad .swept", "swept"), ["W", "O", "S", "N"]);
    assert.match((await marked("[aria-selected=true]", "aria-selected")).join(), /^Trail 2/);
    await tab.click("Mornings");
    assert.ok((await expectLegible(tab, theme, ".calendar strong")).includes("Wintry things"));
  });
}

// Each state that the page shows by its styles alone, and what has it.
const marks = [
  ...["typed", "next", "deep", "flown"].map((mark) => [`.slots:not(.solved) .${mark}`, mark]),
  [".slots.solved", "solved"],
  ...["typed", "swept"].map((mark) => [`.keypad .${mark}`, mark]),
  [".won", "won"],
  ...["aria-selected", "aria-pressed", "aria-current"].map((mark) => [`[${mark}=true]`, mark]),
];

// On each screen, every one of those has to show, and all the text has to be legible.
async function tour(tab, name) {
  const seen = new Set();
  async function look(screen, top = ".game") {
    assert.ok((await expectLegible(tab, `${name}, ${screen}`, top)).length > 5);
    for (const [selector, mark] of marks) {
      const found = await expectMarked(tab, `${name}, ${screen}`, `${top} ${selector}`, mark);
      if (found.length > 0) seen.add(selector);
    }
  }

  await tab.click("Grid");
  await tab.press("ArrowUp", ..."chil");
  await look("a doubled letter");
  await tab.press("l", "Enter", "ArrowUp");
  await look("a solved trail");
  await tab.press("ArrowDown", ..."snow", "Enter", ..."wind", "Enter");
  await look("the ending");
  await tab.click("How to play");
  await look("How to play", "dialog");
  for (const button of ["Close", "Mornings"]) await tab.click(button);
  await look("Mornings", "dialog");
  await tab.click("Morning 7");
  await tab.press("ArrowUp", ..."mirro");
  await look("missing letters");
  assert.equal(seen.size, marks.length);
}

for (const theme of ["light", "dark"]) {
  const windows = [{ width: 1280, height: 800 }, { width: 320, height: 568 }];
  await Promise.all(
    windows.map((size) => inForcedColors(theme, size, (tab) => tour(tab, `${theme}, ${size.width}`))),
  );
}

assert.ok(faults.length === 0, `\n${faults.join("\n")}`);
