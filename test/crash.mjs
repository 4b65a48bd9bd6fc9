#!/usr/bin/env node
// Tries the backup of the roses. It kills the browser soon after a win and starts it again on the
// same profile, and plays in a browser that refuses to keep a backup.
import assert from "node:assert/strict";
import { test } from "node:test";
import { setTimeout as pause } from "node:timers/promises";
import { launch } from "./chromium.mjs";
import { asTab } from "./tab.mjs";

function withBrowser(title, steps, preamble = "") {
  test(title, async (context) => {
    const chromium = await launch(process.env.SITE, preamble);
    context.after(() => chromium.close());
    await steps(async (address) => asTab(await chromium.open(address)), chromium.killAndRestart);
  });
}

async function winNextScene(tab, title, notes) {
  await tab.evaluate(`document.querySelector(".review .primary").click()`);
  await tab.expectText("h2 span", title);
  await tab.sing(notes);
}

// The roses of the scenes and of each tour have to show within two seconds of the page's opening.
async function expectTotals(tab, totals) {
  const program = `document.querySelector("[aria-label=Program]")`;
  await tab.until(`${program} !== null`, true);
  await tab.evaluate(`${program}.click()`);
  const age = `performance.now() - performance.getEntriesByType("navigation")[0].domInteractive`;
  await pause(Math.max(0, 2000 - (await tab.evaluate(age))));
  const shown = `[...document.querySelectorAll(".part small")].map((total) => parseInt(total.textContent))`;
  assert.deepEqual(await tab.evaluate(shown), totals);
}

for (const seconds of [10, 0]) {
  withBrowser(`two wins ${seconds} seconds apart outlast a kill`, async (open, killAndRestart) => {
    const tab = await open("/?scene=1");
    await tab.sing("E5");
    await pause(seconds * 1000);
    await winNextScene(tab, "First Things First", "B5 D5");
    await pause(2000);
    await killAndRestart();
    await expectTotals(await open("/?scene=5"), [6, 0, 0, 0]);
  });
}

withBrowser("an earlier version's roses outlast a kill, beside a new win", async (open, killAndRestart) => {
  const save = `{"fewest_breaths":{"Warming Up":1,"First Things First":2,"The Capitals, Night 17":5}}`;
  const earlier = await open("/icon.svg");
  await earlier.until("location.pathname", "/icon.svg");
  await earlier.evaluate(`localStorage.setItem("career", '${save}')`);
  await expectTotals(await open("/?scene=5"), [6, 0, 2, 0]);

  const tab = await open("/");
  await tab.until("location.search", "?scene=3");
  await tab.sing("D5 C6 G5");
  await pause(2000);
  await killAndRestart();
  const again = await open("/");
  await expectTotals(again, [9, 0, 2, 0]);
  await again.until("location.search", "?scene=4");
});

withBrowser("a hinted win outlasts a kill with two roses, and the price is lifted", async (open, killAndRestart) => {
  const tab = await open("/?tour=1&night=2");
  await tab.expectText("#price", "A hint costs the third rose");
  await tab.evaluate(`document.querySelector("[aria-describedby=price]").click()`);
  await tab.sing("A5 E5 B5");
  await pause(2000);
  await killAndRestart();
  const again = await open("/?tour=1&night=2");
  await expectTotals(again, [0, 2, 0, 0]);
  await again.expectText("#price", "A hint costs the third rose");
});

// This runs in the tab, before the page does.
function refuseIndexedDB() {
  Object.defineProperty(window, "indexedDB", {
    get() {
      throw new DOMException("Access is denied", "SecurityError");
    },
  });
}

withBrowser("with the backup refused, a win is still saved, without complaint", async (open) => {
  const tab = await open("/?scene=1");
  await tab.sing("E5");
  await tab.until(`document.querySelector(".review .roses").ariaLabel`, "3 of 3 roses");
  assert.doesNotMatch(await tab.evaluate("document.body.innerText"), /couldn.t|wrong/i);
  const again = await open("/");
  await again.until("location.search", "?scene=2");
  await expectTotals(again, [3, 0, 0, 0]);
}, `(${refuseIndexedDB})()`);
