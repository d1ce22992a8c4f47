#!/usr/bin/env node
// In a light and a dark contrast theme, the page can be read. This goes by the pixels on the screen.
import assert from "node:assert/strict";
import { launch } from "./support/browser.mjs";

// The luminance of each pixel in a box, from 0 to 1.
async function look(tab, { x, y, width, height }) {
  const { data } = await tab.call("Page.captureScreenshot", { clip: { x, y, width, height, scale: 1 } });
  return tab.run(async png => {
    const picture = await createImageBitmap(new Blob([Uint8Array.from(atob(png), c => c.charCodeAt(0))]));
    const canvas = new OffscreenCanvas(picture.width, picture.height).getContext("2d");
    canvas.drawImage(picture, 0, 0);
    const bytes = canvas.getImageData(0, 0, picture.width, picture.height).data;
    const linear = at => bytes[at] <= 10 ? bytes[at] / 3294.6 : ((bytes[at] / 255 + 0.055) / 1.055) ** 2.4;
    return Array.from({ length: bytes.length / 4 }, (_, i) => 0.2126 * linear(4 * i) + 0.7152 * linear(4 * i + 1) + 0.0722 * linear(4 * i + 2));
  }, data);
}

// This is WCAG's ratio, which should be at least 4.5 for text and 3 for a shape.
const contrast = (a, b) => (Math.max(a, b) + 0.05) / (Math.min(a, b) + 0.05);

const boxOf = (tab, selector) => tab.run(it => document.querySelector(it).getBoundingClientRect().toJSON(), selector);

async function expectToRead(tab, selector, text) {
  assert.deepEqual(await tab.texts(selector), [text]);
  const pixels = (await look(tab, await boxOf(tab, selector))).sort((a, b) => a - b);
  assert.ok(contrast(pixels[0], pixels.at(-1)) >= 4.5, `"${text}" can't be read`);
}

for (const theme of ["light", "dark"]) {
  const tab = await launch(theme);
  await tab.call("Emulation.setDeviceMetricsOverride", { width: 1400, height: 2200, deviceScaleFactor: 1, mobile: false });
  const media = { "forced-colors": "active", "prefers-color-scheme": theme, "prefers-reduced-motion": "reduce" };
  await tab.call("Emulation.setEmulatedMedia", { features: Object.entries(media).map(([name, value]) => ({ name, value })) });
  await tab.open();

  const chosen = ".choice[aria-pressed=true]";
  await expectToRead(tab, `${chosen} .energy`, "2,025 Wh");
  await expectToRead(tab, `${chosen} strong`, "Series");

  await tab.enter("fridge", "3000");
  await tab.enter("max_amps", "60");
  await tab.click(".choice-parallel");
  await expectToRead(tab, `${chosen} strong`, "Parallel");
  await expectToRead(tab, `${chosen} .energy`, "2,385 Wh");
  await expectToRead(tab, `${chosen} .more-panels`, "Add 1 more panel like #4, in full sun, to cover the fridge.");
  await tab.kill();
}
