#!/usr/bin/env node
// What's been saved for two seconds outlasts a killed browser.
import assert from "node:assert/strict";
import { setTimeout as sleep } from "node:timers/promises";
import { launch } from "./support/browser.mjs";

async function open(profile) {
  const tab = await launch(profile);
  await tab.open();
  return tab;
}

// The roof is 28 squares by 18.
const paint = (tab, x, y) => tab.click(".roof", "", (x + 0.5) / 28, (y + 0.5) / 18);

async function aLowerLimitIsKept() {
  let tab = await open("limit");
  await tab.enter("fridge", "2000");
  await sleep(8000); // By now Chromium has written that change, and puts off the next for a minute.
  await tab.enter("max_amps", "15");
  await paint(tab, 16, 3);
  await sleep(2000);
  await tab.kill();

  tab = await open("limit");
  await sleep(2000);
  assert.deepEqual([await tab.value("fridge"), await tab.value("max_amps")], ["2000", "15.0"]);
  assert.equal((await tab.texts(".cost strong"))[0], "9 of 144 cells");
  assert.deepEqual(await tab.texts(".choice-parallel .badge"), ["Over the limit: 42 A"]);
  assert.doesNotMatch((await tab.texts(".verdict"))[0], /parallel/i);
  await tab.kill();
}

await aLowerLimitIsKept();
