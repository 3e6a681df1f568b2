#!/usr/bin/env node
// With the system's forced colors on, the page loses its own. This goes by the pixels that are left.
import assert from "node:assert/strict";
import { withGame } from "./chromium.mjs";

const faults = [];

// How bright each pixel is in these boxes of the window, as WCAG measures it.
async function luminances(tab, boxes) {
  const read = async (png, boxes) => {
    const bytes = Uint8Array.from(atob(png), (byte) => byte.charCodeAt(0));
    const image = await createImageBitmap(new Blob([bytes]));
    const pen = new OffscreenCanvas(image.width, image.height).getContext("2d");
    pen.drawImage(image, 0, 0);
    const linear = (shade) => (shade <= 10 ? shade / 3294.6 : ((shade / 255 + 0.055) / 1.055) ** 2.4);
    return boxes.map(({ x, y, width, height }) => {
      const { data } = pen.getImageData(x, y, width, height);
      return Array.from({ length: data.length / 4 }, (_, at) => {
        const [r, g, b] = [...data.subarray(4 * at, 4 * at + 3)].map(linear);
        return 0.2126 * r + 0.7152 * g + 0.0722 * b;
      });
    });
  };

  return tab.run(read, await tab.screenshot(), boxes);
}

const contrast = (a, b) => (Math.max(a, b) + 0.05) / (Math.min(a, b) + 0.05);

// Takes a mark, which is a class or an ARIA state, off each match in turn. That has to make a plain
// difference, to at least a twentieth of the element and the 3 pixels round it.
async function expectMarked(tab, screen, selector, mark) {
  const boxes = await tab.run((selector) => {
    window.matches = [...document.querySelectorAll(selector)];
    return matches.map((element) => {
      const { x, y, width, height } = element.getBoundingClientRect();
      return { x: x - 3, y: y - 3, width: width + 6, height: height + 6, text: element.textContent };
    });
  }, selector);

  const toggle = async (at) => {
    await tab.run((at, mark) => {
      if (!mark.startsWith("aria-")) return matches[at].classList.toggle(mark);
      matches[at].setAttribute(mark, matches[at].getAttribute(mark) !== "true");
    }, at, mark);
    await tab.settle();
  };

  const marked = await luminances(tab, boxes);
  for (const [at, box] of boxes.entries()) {
    await toggle(at);
    const [plain] = await luminances(tab, [box]);
    await toggle(at);
    const changed = plain.filter((pixel, index) => contrast(pixel, marked[at][index]) >= 3);
    if (changed.length < plain.length / 20) faults.push(`${screen}: "${box.text}" isn't marked ${mark}`);
  }

  return boxes.map((box) => box.text);
}

// Each piece of text in the matches has to stand out from the color that most of its box has.
async function expectLegible(tab, screen, selector) {
  const boxes = await tab.run((selector) => {
    const texts = [...document.querySelectorAll(`${selector}, ${selector} *`)]
      .filter((element) => !element.closest(".sr-only, :disabled"))
      .flatMap((element) => [...element.childNodes])
      .filter((node) => node instanceof Text && node.data.trim() !== "");
    return texts.flatMap((text) => {
      const range = new Range();
      range.selectNode(text);
      const { x, y, width, height } = range.getClientRects()[0];
      const isInView = text.parentElement.contains(document.elementFromPoint(x + 1, y + height / 2));
      return isInView ? [{ x, y, width, height, text: text.data }] : [];
    });
  }, selector);

  for (const [at, pixels] of (await luminances(tab, boxes)).entries()) {
    const ground = pixels.toSorted((a, b) => a - b)[pixels.length >> 1];
    const isLegible = pixels.some((pixel) => contrast(pixel, ground) >= 4.5);
    if (!isLegible) faults.push(`${screen}: "${boxes[at].text}" can't be read`);
  }

  return boxes.map((box) => box.text);
}

function inForcedColors(theme, window, test) {
  const media = {
    "forced-colors": "active",
    "prefers-color-scheme": theme,
    "prefers-reduced-motion": "reduce",
  };

  return withGame({ ...window, media }, test);
}

for (const theme of ["light", "dark"]) {
  await inForcedColors(theme, {}, async (tab) => {
    await tab.press(..."snow", "Enter", ..."wi");
    const marked = (selector, mark) => expectMarked(tab, theme, selector, mark);
    assert.deepEqual(await marked(".slots .typed", "typed"), ["W", "I"]);
    assert.deepEqual(await marked(".slots .next", "next"), ["N"]);
    assert.deepEqual(await marked(".keypad .swept", "swept"), ["W", "O", "S", "N"]);
    assert.match((await marked("[aria-selected=true]", "aria-selected")).join(), /^Trail 2/);
    await tab.click("Mornings");
    assert.ok((await expectLegible(tab, theme, ".calendar strong")).includes("Wintry things"));
  });
}

assert.ok(faults.length === 0, `\n${faults.join("\n")}`);
