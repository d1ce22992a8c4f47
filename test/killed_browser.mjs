#!/usr/bin/env node
// What's been saved for two seconds outlasts a killed browser.
import assert from "node:assert/strict";
import { setTimeout as sleep } from "node:timers/promises";
import { launch } from "./support/browser.mjs";

async function open(profile) {
  const tab = await launch(profile);
  await tab.open();
  return tab;
}

// The roof is 28 squares by 18.
const paint = (tab, x, y) => tab.click(".roof", "", (x + 0.5) / 28, (y + 0.5) / 18);

async function aLowerLimitIsKept() {
  let tab = await open("limit");
  await tab.enter("fridge", "2000");
  await sleep(8000); // By now Chromium has written that change, and puts off the next for a minute.
  await tab.enter("max_amps", "15");
  await paint(tab, 16, 3);
  await sleep(2000);
  await tab.kill();

  tab = await open("limit");
  await sleep(2000);
  assert.deepEqual([await tab.value("fridge"), await tab.value("max_amps")], ["2000", "15.0"]);
  assert.equal((await tab.texts(".cost strong"))[0], "9 of 144 cells");
  assert.deepEqual(await tab.texts(".wiring-parallel .badge"), ["Over the limit: 42 A"]);
  assert.doesNotMatch((await tab.texts(".verdict"))[0], /parallel/i);
  await tab.kill();
}

// A bare roof, as a page that kept its plan in plain localStorage wrote it.
const olderPlan = JSON.stringify({
  layout: { panels: [] },
  shadows: Array(3).fill(".".repeat(28 * 18)),
  settings: { stet_version: 2, fridge_watt_hours: 900, sun_hours: 5, max_volts: 100, max_amps: 30 },
});

// The kill comes so soon after the first change that the page opens on the older plan, for a moment.
async function anOlderPagesLimitStaysReplaced() {
  let tab = await open("older");
  await tab.run(plan => localStorage.setItem("plan", plan), olderPlan);
  await sleep(8000);
  await tab.open();
  assert.equal(await tab.value("max_amps"), "30.0");
  await tab.enter("max_amps", "20");

  for (let crashes = 0; crashes < 2; crashes++) {
    await sleep(2000);
    await tab.kill();
    tab = await open("older");
    await sleep(2000);
    assert.deepEqual([await tab.value("fridge"), await tab.value("max_amps")], ["900", "20.0"]);
  }
  await tab.kill();
}

await aLowerLimitIsKept();
await anOlderPagesLimitStaysReplaced();
