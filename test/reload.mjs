#!/usr/bin/env node
// Leaves the built page and comes back to it, in the ways that a page test can't: through the
// browser's back/forward cache, and with storage that throws whenever it's touched.
import assert from "node:assert/strict";
import { after, test } from "node:test";
import { setTimeout as pause } from "node:timers/promises";
import { launch } from "./chromium.mjs";
import { asTab } from "./tab.mjs";

// This runs in the tab, before the page does.
function prepare() {
  addEventListener("pageshow", (event) => (window.shown = event.persisted ? "cached" : "loaded"));
  addEventListener("transitionrun", () => (window.hasMoved = true));
  if (!location.search.includes("refused")) return;
  for (const area of ["localStorage", "sessionStorage", "indexedDB"]) {
    Object.defineProperty(window, area, {
      get() {
        throw new DOMException("Access is denied", "SecurityError");
      },
    });
  }
}

const chromium = await launch(process.env.SITE, `(${prepare})()`);
after(() => chromium.close());

async function go(tab, statement, arrival) {
  await tab.evaluate(`window.shown = undefined; setTimeout(() => ${statement})`);
  await tab.until("window.shown", arrival);
}

function play(title, address, steps) {
  test(title, () => chromium.asNewPlayer(async (open) => steps(asTab(await open(address)))));
}

for (const address of ["/?scene=14", "/?scene=14&refused"]) {
  play(`another tower drops the attempt at ${address}, despite Back`, address, async (tab) => {
    await tab.sing("F5");
    await go(tab, `location.assign("/?scene=6")`, "loaded");
    await tab.expectText("h2 span", "Basso Profondo");
    await go(tab, "history.back()", "cached");
    await tab.expectText("figcaption", "0 breaths · par 5");
    await go(tab, "location.reload()", "loaded");
    await tab.expectText("figcaption", "0 breaths · par 5");
  });
}

play("Back from a page that's no tower leaves even a win as it was", "/?scene=2", async (tab) => {
  await tab.sing("B5 D5");
  await go(tab, `location.assign("/icon.svg")`, "loaded");
  await go(tab, "history.back()", "cached");
  await pause(500);
  await tab.expectText(".surtitle", "The tower is cleared in 2 breaths!");
});

play("nothing is seen to move as an attempt comes back", "/?scene=1", async (tab) => {
  await tab.sing("F5 G5");
  await go(tab, "location.reload()", "loaded");
  await tab.expectText("figcaption", "2 breaths · par 1");
  await pause(500);
  assert.equal(await tab.evaluate("window.hasMoved"), undefined);
});

play("with all storage refused, a reload opens afresh", "/?scene=18&refused", async (tab) => {
  await tab.sing("B5");
  await go(tab, "location.reload()", "loaded");
  await tab.expectText("figcaption", "0 breaths · par 6");
  assert.doesNotMatch(await tab.evaluate("document.body.innerText"), /couldn.t|wrong/i);
  await tab.sing("B5 D5 C5 G5 B5 D5");
  await tab.expectText(".surtitle", "The tower is cleared in 6 breaths!");
});

play("with all storage refused, just the curtain calls say so", "/?scene=1&refused", async (tab) => {
  const complaints = `String(document.body.innerText.match(/.*couldn.t.*/g) ?? "")`;
  for (const [title, notes] of [["Warming Up", "E5"], ["First Things First", "B5 D5"]]) {
    await tab.expectText("h2 span", title);
    await tab.until(complaints, "");
    await tab.sing(notes);
    await tab.until(complaints, "These roses couldn't be saved on this device.");
    await tab.evaluate(`document.querySelector(".review .primary").click()`);
  }

  await tab.evaluate(`document.querySelector("[aria-label=Program]").click()`);
  await tab.expectText(".part small", "6 of 54 roses");
});
