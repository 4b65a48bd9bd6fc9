#!/usr/bin/env node
// Kills the browser soon after a win, and starts it again on the same profile.
import assert from "node:assert/strict";
import { test } from "node:test";
import { setTimeout as pause } from "node:timers/promises";
import { launch } from "./chromium.mjs";
import { asTab } from "./tab.mjs";

function withBrowser(title, steps) {
  test(title, async (context) => {
    const chromium = await launch(process.env.SITE);
    context.after(() => chromium.close());
    await steps(async (address) => asTab(await chromium.open(address)), chromium.killAndRestart);
  });
}

async function winNextScene(tab, title, notes) {
  await tab.evaluate(`document.querySelector(".review .primary").click()`);
  await tab.expectText("h2 span", title);
  await tab.sing(notes);
}

// The roses of the scenes and of each tour have to show within two seconds of the page's opening.
async function expectTotals(tab, totals) {
  const program = `document.querySelector("[aria-label=Program]")`;
  await tab.until(`${program} !== null`, true);
  await tab.evaluate(`${program}.click()`);
  const age = `performance.now() - performance.getEntriesByType("navigation")[0].domInteractive`;
  await pause(Math.max(0, 2000 - (await tab.evaluate(age))));
  const shown = `[...document.querySelectorAll(".part small")].map((total) => parseInt(total.textContent))`;
  assert.deepEqual(await tab.evaluate(shown), totals);
}

for (const seconds of [10, 0]) {
  withBrowser(`two wins ${seconds} seconds apart outlast a kill`, async (open, killAndRestart) => {
    const tab = await open("/?scene=1");
    await tab.sing("E5");
    await pause(seconds * 1000);
    await winNextScene(tab, "First Things First", "B5 D5");
    await pause(2000);
    await killAndRestart();
    await expectTotals(await open("/?scene=5"), [6, 0, 0, 0]);
  });
}

withBrowser("an earlier version's roses outlast a kill, beside a new win", async (open, killAndRestart) => {
  const save = `{"fewest_breaths":{"Warming Up":1,"First Things First":2,"The Capitals, Night 17":5}}`;
  const earlier = await open("/icon.svg");
  await earlier.until("location.pathname", "/icon.svg");
  await earlier.evaluate(`localStorage.setItem("career", '${save}')`);
  await expectTotals(await open("/?scene=5"), [6, 0, 2, 0]);

  const tab = await open("/");
  await tab.until("location.search", "?scene=3");
  await tab.sing("D5 C6 G5");
  await pause(2000);
  await killAndRestart();
  const again = await open("/");
  await expectTotals(again, [9, 0, 2, 0]);
  await again.until("location.search", "?scene=4");
});
