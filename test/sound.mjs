#!/usr/bin/env node
// Plays the built page in Chromium, and measures the sound that comes out of it.
import assert from "node:assert/strict";
import { readFile } from "node:fs/promises";
import { after, test } from "node:test";
import { launch } from "./chromium.mjs";

// A semitone is 100 cents. A peak of 1 is as loud as a speaker goes.
const toleranceCents = 10;
const audiblePeak = 0.05;
const silentPeak = 0.00001;

const recorder = await readFile(new URL("recorder.js", import.meta.url), "utf8");
const chromium = await launch(process.env.SITE, recorder);
after(() => chromium.close());

// A test that can open tabs, each of which has the recorder's methods.
function listen(title, steps) {
  const methods = "click press wait startCall endCall labels text stop peak pitch".split(" ");
  const remote = (evaluate) => (name) => [
    name,
    (...args) => evaluate(`recorder.${name}(...${JSON.stringify(args)})`),
  ];
  const asTab = (evaluate) => Object.fromEntries(methods.map(remote(evaluate)));
  test(title, () => chromium.asNewPlayer((open) => steps((address) => open(address).then(asTab))));
}

// This goes by the note's name alone, and not by the page's table of frequencies.
function centsAboveA4([letter, octave]) {
  return 100 * (12 * (octave - 4) + "C D EF G A B".indexOf(letter) - 9);
}

const noteIn = (sentence) => sentence.match(/rings ([A-G]\d)/)[1];

async function expectNote(tab, note, from, to) {
  const peak = await tab.peak(from, to);
  assert(peak > audiblePeak, `${note} can't be heard at ${from} s: its peak is ${peak}`);
  const error = (await tab.pitch(from, to)) - centsAboveA4(note);
  assert(Math.abs(error) < toleranceCents, `${note} is ${error.toFixed(0)} cents out at ${from} s`);
}

async function expectSilence(tab, from, to) {
  const peak = await tab.peak(from, to);
  assert(peak < silentPeak, `There's a peak of ${peak} between ${from} and ${to} s`);
}

// It may fade for a tenth of a second, so that it doesn't click.
async function expectCutShort(tab, at) {
  const end = await tab.wait(8);
  await tab.stop();
  assert((await tab.peak(at - 0.1, at)) > audiblePeak, "There was no sound to cut short");
  await expectSilence(tab, at + 0.1, end);
}

listen("every shape of glass, at every level, plays the note that it names", async (open) => {
  const tab = await open("/");
  await tab.click("How to play");
  const taps = [];
  for (const label of await tab.labels(".scale button")) {
    taps.push({ note: noteIn(label), at: await tab.click(label) });
    await tab.wait(2.5);
  }

  await tab.stop();
  assert.equal(taps.length, 15);
  for (const { note, at } of taps) await expectNote(tab, note, at, at + 0.3);
});

listen("a tap in the tower plays the note that it names, before and after a spill", async (open) => {
  const tab = await open("/");
  const taps = [];
  async function tapEachGlass() {
    for (const label of await tab.labels(".glass")) {
      const at = await tab.click(label);
      await tab.wait(2.5);
      taps.push({ note: noteIn(await tab.text(".surtitle")), at });
    }
  }

  await tapEachGlass();
  await tab.click("Sing F5");
  await tab.wait(5);
  await tapEachGlass();
  await tab.stop();
  assert.equal(taps.map(({ note }) => note).join(" "), "E5 F5 F5 F5 A5 C6 E5 G5 B5");
  for (const { note, at } of taps) await expectNote(tab, note, at, at + 0.3);
});

listen("she sings each note of her range in tune, and stops at Start over", async (open) => {
  const tab = await open("/");
  const breaths = [];
  for (const note of ["C5", "D5", "E5", "F5", "G5", "A5", "B5", "C6"]) {
    breaths.push({ note, at: await tab.click(`Sing ${note}`) });
    await tab.wait(0.4);
    await tab.press("r");
    await tab.wait(4);
  }

  await tab.stop();
  for (const { note, at } of breaths) {
    // She has scooped up to the note by then.
    await expectNote(tab, note, at + 0.15, at + 0.4);
    await expectSilence(tab, at + 3, at + 4);
  }
});

listen("she stays on the note through a chain, nothing clips, and it all ends", async (open) => {
  const tab = await open("/");
  await tab.click("Sing E5");
  await tab.wait(12);
  await tab.stop();
  for (const lull of [1.15, 2.2]) await expectNote(tab, "E5", lull, lull + 0.35);
  assert((await tab.peak(4, 5)) > audiblePeak, "The applause can't be heard");
  assert((await tab.peak(0, 12)) < 1, "It clips");
  await expectSilence(tab, 9, 12);
});

// A tap, a warm-up, a loss and a win.
async function makeEverySound(tab) {
  await tab.click("A goblet with 2 of 5 measures rings E5");
  for (const [note, ending] of [["C5", /warm-up/], ["C6", /conductor’s/], ["E5", /cleared/]]) {
    await tab.click(`Sing ${note}`);
    await tab.wait(4);
    assert.match(await tab.text(".surtitle"), ending);
    await tab.press("r");
  }
}

for (const isPlayedFirst of [false, true]) {
  const when = isPlayedFirst ? "after a sound" : "before any sound";
  listen(`turned off ${when}, it's silent until it's turned on`, async (open) => {
    const tab = await open("/");
    if (isPlayedFirst) await tab.click("Sing C5");
    await tab.wait(5);
    const off = await tab.click("Turn sound off");
    await makeEverySound(tab);
    await tab.click("Turn sound on");

    // The applause would still be going on, if it had been started.
    const later = await tab.wait(0.2);
    await tab.click("A cocktail glass with 1 of 4 measures rings A5");
    await tab.wait(1);
    await tab.stop();
    await expectSilence(tab, off, later - 0.01);
    await expectNote(tab, "A5", later, later + 0.3);
  });
}

for (const [sound, control, seconds] of [
  ["a chime", "A goblet with 2 of 5 measures rings E5", 0.1],
  ["her voice", "Sing E5", 0.3],
  ["a crash", "Sing E5", 0.5],
  ["the applause", "Sing E5", 3.6],
  ["the groan", "Sing C6", 1.5],
]) {
  listen(`turning the sound off cuts ${sound} short, with its echo`, async (open) => {
    const tab = await open("/");
    await tab.click(control);
    await tab.wait(seconds);
    const off = await tab.click("Turn sound off");
    await expectCutShort(tab, off);
  });
}

listen("turning the sound off in another tab silences this one", async (open) => {
  const [tab, other] = [await open("/"), await open("/")];
  await tab.click("Sing E5");
  await tab.wait(0.3);
  await other.click("Turn sound off");
  await tab.labels(`[aria-label="Turn sound on"]`);
  await expectCutShort(tab, await tab.wait(0));
});

listen("turned on in the middle of a breath, it plays the note that she's holding", async (open) => {
  const tab = await open("/");
  await tab.click("Turn sound off");
  await tab.click("Sing E5");
  await tab.wait(0.8);
  await tab.click("Turn sound on");
  await tab.wait(1);
  await tab.stop();
  await expectNote(tab, "E5", 1.15, 1.5);
});

const subsetsOf = ([first, ...rest]) =>
  first ? subsetsOf(rest).flatMap((subset) => [subset, [first, ...subset]]) : [[]];

for (const presses of subsetsOf(["before", "early", "late", "after"])) {
  listen(`she's heard just while she sings with the sound on, switched [${presses}]`, async (open) => {
    const tab = await open("/");
    let isOn = true;
    async function reach(moment) {
      if (!presses.includes(moment)) return;
      isOn = !isOn;
      await tab.click(isOn ? "Turn sound on" : "Turn sound off");
    }

    await reach("before");
    await tab.click("Sing E5");
    const lulls = [];
    for (const moment of ["early", "late"]) {
      await tab.wait(0.8);
      await reach(moment);
      lulls.push({ at: await tab.wait(0.25), isHeard: isOn });
    }

    await tab.wait(5);
    await reach("after");
    await tab.wait(5);
    await tab.stop();
    for (const { at, isHeard } of lulls) {
      if (isHeard) await expectNote(tab, "E5", at + 0.1, at + 0.45);
      else await expectSilence(tab, at + 0.1, at + 0.45);
    }

    await expectSilence(tab, 9, 12);
  });
}

listen("the first tap after a phone call plays its own note", async (open) => {
  const tab = await open("/");
  await tab.click("Sing C5");
  await tab.wait(5);
  await tab.startCall("fails");
  for (let taps = 0; taps < 3; taps++) await tab.click("A goblet with 2 of 5 measures rings E5");
  await tab.wait(5);
  await tab.endCall();
  const at = await tab.click("A cocktail glass with 1 of 4 measures rings A5");
  await tab.wait(1);
  await tab.stop();
  await expectNote(tab, "A5", at, at + 0.3);
});

for (const resume of ["fails", "hangs"]) {
  for (const [sound, control, note] of [
    ["a tap", "A cocktail glass with 1 of 4 measures rings A5", "A5"],
    ["her voice", "Sing D5", "D5"],
  ]) {
    listen(`after a call in which waking ${resume}, ${sound} sounds as it did`, async (open) => {
      const tab = await open("/");
      // The very first sound is softer, while the limiter starts up, so it can't be the one to match.
      await tab.click("Sing C5");
      await tab.wait(5);
      const before = await tab.click(control);
      await tab.wait(5);
      await tab.startCall(resume);
      await makeEverySound(tab);
      await tab.endCall();
      const again = await tab.click(control);
      await tab.wait(5);
      await tab.stop();
      await expectNote(tab, note, again + 0.15, again + 0.4);
      for (let offset = 0; offset < 4; offset += 0.5) {
        const peakAfter = (start) => tab.peak(start + offset, start + offset + 0.5);
        const [was, is] = [await peakAfter(before), await peakAfter(again)];
        assert(Math.abs(is - was) < 0.01, `The peak at ${offset} s was ${was}, and is ${is}`);
      }
    });
  }
}
