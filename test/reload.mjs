#!/usr/bin/env node
// Leaves the built page and comes back to it, in the ways that a page test can't: through the
// browser's back/forward cache, and with storage that throws whenever it's touched.
import assert from "node:assert/strict";
import { after, test } from "node:test";
import { setTimeout as pause } from "node:timers/promises";
import { launch } from "./chromium.mjs";

// This runs in the tab, before the page does.
function prepare() {
  addEventListener("pageshow", (event) => (window.shown = event.persisted ? "cached" : "loaded"));
  addEventListener("transitionrun", () => (window.hasMoved = true));
  if (!location.search.includes("refused")) return;
  for (const area of ["localStorage", "sessionStorage", "indexedDB"]) {
    Object.defineProperty(window, area, {
      get() {
        throw new DOMException("Access is denied", "SecurityError");
      },
    });
  }
}

const chromium = await launch(process.env.SITE, `(${prepare})()`);
after(() => chromium.close());

function asTab(evaluate) {
  // A question fails while one page is giving way to another, so that's asked again too.
  async function until(expression, expected) {
    let found;
    for (let tries = 0; tries < 600; tries++) {
      found = await evaluate(expression).catch(String);
      if (found === expected) return;
      await pause(50);
    }
    assert.equal(found, expected, expression);
  }

  const button = (note) => `document.querySelector("[aria-label='Sing ${note}']")`;
  return {
    evaluate,
    expectText: (selector, text) => until(`document.querySelector("${selector}").textContent`, text),

    // Sings from the opening tower, and waits for each breath to end.
    async sing(notes) {
      for (const [i, note] of notes.split(" ").entries()) {
        await until(`${button(note)}.ariaDisabled`, "false");
        await evaluate(`${button(note)}.click()`);
        await until(`document.querySelectorAll(".notehead").length`, i + 1);
        await until(`${button(note)}.matches(".held")`, false);
      }
    },

    async go(statement, arrival) {
      await evaluate(`window.shown = undefined; setTimeout(() => ${statement})`);
      await until("window.shown", arrival);
    },
  };
}

function play(title, address, steps) {
  test(title, () => chromium.asNewPlayer(async (open) => steps(asTab(await open(address)))));
}

for (const address of ["/?scene=14", "/?scene=14&refused"]) {
  play(`another tower drops the attempt at ${address}, despite Back`, address, async (tab) => {
    await tab.sing("F5");
    await tab.go(`location.assign("/?scene=6")`, "loaded");
    await tab.expectText("h2 span", "Basso Profondo");
    await tab.go("history.back()", "cached");
    await tab.expectText("figcaption", "0 breaths · par 5");
    await tab.go("location.reload()", "loaded");
    await tab.expectText("figcaption", "0 breaths · par 5");
  });
}

play("Back from a page that's no tower leaves even a win as it was", "/?scene=2", async (tab) => {
  await tab.sing("B5 D5");
  await tab.go(`location.assign("/icon.svg")`, "loaded");
  await tab.go("history.back()", "cached");
  await pause(500);
  await tab.expectText(".surtitle", "The tower is cleared in 2 breaths!");
});

play("nothing is seen to move as an attempt comes back", "/?scene=1", async (tab) => {
  await tab.sing("F5 G5");
  await tab.go("location.reload()", "loaded");
  await tab.expectText("figcaption", "2 breaths · par 1");
  await pause(500);
  assert.equal(await tab.evaluate("window.hasMoved"), undefined);
});

play("with all storage refused, a reload opens afresh", "/?scene=18&refused", async (tab) => {
  await tab.sing("B5");
  await tab.go("location.reload()", "loaded");
  await tab.expectText("figcaption", "0 breaths · par 6");
  assert.doesNotMatch(await tab.evaluate("document.body.innerText"), /couldn.t|wrong/i);
  await tab.sing("B5 D5 C5 G5 B5 D5");
  await tab.expectText(".surtitle", "The tower is cleared in 6 breaths!");
});
