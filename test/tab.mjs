// Ways for the scripts to play the game and read the page.
import assert from "node:assert/strict";
import { setTimeout as pause } from "node:timers/promises";

export function asTab(evaluate) {
  // A question fails while one page is giving way to another, so that's asked again too.
  async function until(expression, expected) {
    let found;
    for (let tries = 0; tries < 600; tries++) {
      found = await evaluate(expression).catch(String);
      if (found === expected) return;
      await pause(50);
    }
    assert.equal(found, expected, expression);
  }

  const button = (note) => `document.querySelector("[aria-label='Sing ${note}']")`;
  return {
    evaluate,
    until,
    expectText: (selector, text) => until(`document.querySelector("${selector}").textContent`, text),

    // Sings from the opening tower, and waits for each breath to end.
    async sing(notes) {
      for (const [i, note] of notes.split(" ").entries()) {
        await until(`${button(note)}.ariaDisabled`, "false");
        await evaluate(`${button(note)}.click()`);
        await until(`document.querySelectorAll(".notehead").length`, i + 1);
        await until(`${button(note)}.matches(".held")`, false);
      }
    },
  };
}
