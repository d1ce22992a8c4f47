#!/usr/bin/env node
// In a light and a dark contrast theme, all the text can be read, and every bar and swatch can be
// seen. This goes by the pixels on the screen.
import assert from "node:assert/strict";
import { launch } from "./support/browser.mjs";

// The luminances of the pixels in each box, from 0 to 1.
async function look(tab, boxes) {
  const { data } = await tab.call("Page.captureScreenshot", { optimizeForSpeed: true });
  return tab.run(async (png, boxes) => {
    const picture = await createImageBitmap(new Blob([Uint8Array.from(atob(png), c => c.charCodeAt(0))]));
    const canvas = new OffscreenCanvas(picture.width, picture.height).getContext("2d", { willReadFrequently: true });
    canvas.drawImage(picture, 0, 0);
    const linear = byte => byte <= 10 ? byte / 3294.6 : ((byte / 255 + 0.055) / 1.055) ** 2.4;
    return boxes.map(({ x, y, width, height }) => {
      const bytes = canvas.getImageData(Math.round(x), Math.round(y), Math.ceil(width), Math.ceil(height)).data;
      const luminance = at => 0.2126 * linear(bytes[at]) + 0.7152 * linear(bytes[at + 1]) + 0.0722 * linear(bytes[at + 2]);
      return Array.from({ length: bytes.length / 4 }, (_, i) => Math.round(luminance(4 * i) * 1000) / 1000);
    });
  }, data, boxes);
}

// This is WCAG's ratio, which should be at least 4.5 for text and 3 for a shape.
const contrast = (a, b) => (Math.max(a, b) + 0.05) / (Math.min(a, b) + 0.05);

const differs = (before, after) => before.some((pixel, i) => contrast(pixel, after[i]) >= 3);

const boxesOf = (tab, selector) => tab.run(
  it => [...document.querySelectorAll(it)].map(found => found.getBoundingClientRect().toJSON()), selector);

// A disabled button is meant to be faint.
async function unreadableTexts(tab) {
  const texts = await tab.run(() => {
    const found = [], walker = document.createTreeWalker(document.querySelector("main"), NodeFilter.SHOW_TEXT);
    while (walker.nextNode()) {
      const { data, parentElement } = walker.currentNode, range = new Range();
      range.selectNode(walker.currentNode);
      const box = range.getClientRects()[0]?.toJSON();
      const isShown = box && parentElement.checkVisibility() && !parentElement.closest(":disabled, .sr-only");
      if (isShown && /\w/.test(data)) found.push({ data, box });
    }
    return found;
  });
  const looks = await look(tab, texts.map(text => text.box));
  const isReadable = pixels => contrast(Math.min(...pixels), Math.max(...pixels)) >= 4.5;
  return texts.filter((_, i) => !isReadable(looks[i])).map(text => text.data);
}

// The page draws its bars and swatches as <i>. One can be seen if hiding it makes a plain difference.
async function unseenShapes(tab) {
  const unseen = [];
  for (const selector of [".possible", ".gained", ".need", "i:not(.possible, .gained, .need)"]) {
    const show = visibility => tab.run((selector, visibility) => {
      for (const shape of document.querySelectorAll(selector)) (shape.closest(".swatch") ?? shape).style.visibility = visibility;
    }, selector, visibility);
    const boxes = (await boxesOf(tab, selector)).map(box => ({ x: box.x - 1, y: box.y - 1, width: box.width + 2, height: box.height + 2 }));
    const shown = await look(tab, boxes);
    await show("hidden");
    const hidden = await look(tab, boxes);
    await show("");
    for (const i of boxes.keys()) if (!differs(shown[i], hidden[i])) unseen.push(`${selector} ${i}`);
  }
  return unseen;
}

async function expectAllToShow(tab) {
  await tab.run(() => Promise.allSettled(document.getAnimations().map(animation => animation.finished)).then(() => {}));
  assert.deepEqual({ texts: await unreadableTexts(tab), shapes: await unseenShapes(tab) }, { texts: [], shapes: [] });
}

// It's chosen with neither the pointer nor the focus on it, which would mark it too.
async function expectChoosingToShow(tab, card) {
  const outline = (await boxesOf(tab, card)).map(box => ({ x: box.x + 20, y: box.y - 3, width: 20, height: 8 }));
  const [before] = await look(tab, outline);
  await tab.run(it => document.querySelector(it).click(), card);
  await expectAllToShow(tab);
  assert.ok(differs(before, (await look(tab, outline))[0]), `${card} isn't marked as chosen`);
}

async function expectToTellApart(tab, selector) {
  const means = (await look(tab, await boxesOf(tab, selector))).map(pixels => pixels.reduce((a, b) => a + b) / pixels.length);
  assert.equal(new Set(means.map(mean => mean.toFixed(2))).size, 3, `two of ${selector} look alike`);
}

for (const theme of ["light", "dark"]) {
  const tab = await launch(theme);
  await tab.call("Emulation.setDeviceMetricsOverride", { width: 1400, height: 2000, deviceScaleFactor: 1, mobile: false });
  const media = { "forced-colors": "active", "prefers-color-scheme": theme, "prefers-reduced-motion": "reduce" };
  await tab.call("Emulation.setEmulatedMedia", { features: Object.entries(media).map(([name, value]) => ({ name, value })) });
  await tab.open();

  const onChosenCard = () => tab.texts(".wiring[aria-pressed=true] :is(strong, .energy, .more-panels)");
  assert.deepEqual(await onChosenCard(), ["Series", "2,025 Wh"]);
  await expectAllToShow(tab);
  await expectToTellApart(tab, ".key i");
  await expectToTellApart(tab, ".swatch");

  await tab.enter("fridge", "3000");
  await tab.enter("max_amps", "60");
  await expectChoosingToShow(tab, ".wiring-parallel");
  assert.deepEqual(await onChosenCard(), ["Parallel", "2,385 Wh", "Add 1 more panel like #4, in full sun, to cover the fridge."]);

  // The other cards, with series over a limit, and another shade's button pressed.
  await tab.enter("max_volts", "75");
  await tab.click(".toolbar button", "Light");
  await expectChoosingToShow(tab, ".wiring-separate");
  await expectChoosingToShow(tab, ".wiring-series");
  await tab.kill();
}
