// Runs in the tab before the page does, and records what would reach the speakers.
//
// The page's AudioContext is swapped for an offline one, which is Chromium's same audio engine
// writing to a buffer. That and the page's timers move only in `wait`, and the random numbers are
// seeded, so a recording doesn't depend on how fast the machine is.
window.recorder = (() => {
  const sampleRate = 32000;
  const framesPerBlock = 128;
  const longestSeconds = 60;
  const frameAt = (seconds) => Math.round(seconds * sampleRate);

  const realTimeout = setTimeout.bind(window);
  const pause = (ms) => new Promise((resume) => realTimeout(resume, ms));

  let nowMs = 0;
  let lastTimer = 0;
  const timers = new Map();
  performance.now = () => nowMs;
  window.clearTimeout = (id) => timers.delete(id);
  window.setTimeout = (run, ms = 0, ...args) => {
    timers.set(++lastTimer, { id: lastTimer, dueMs: nowMs + ms, run: () => run(...args) });
    return lastTimer;
  };

  let seed = 1;
  Math.random = () => (seed = (seed * 48271) % 2147483647) / 2147483647;
  crypto.getRandomValues = (array) => {
    const bytes = new Uint8Array(array.buffer, array.byteOffset, array.byteLength);
    for (let i = 0; i < bytes.length; i++) bytes[i] = Math.random() * 256;
    return array;
  };

  // How the phone answers `resume` while a call is going on.
  let answerInCall;

  const contexts = [];
  window.AudioContext = class extends OfflineAudioContext {
    // Where each stretch of running begins, on the page's clock and on this context's own, which
    // stops while it's suspended.
    runs = [{ startMs: nowMs, from: 0 }];
    isSuspended = false;
    #rendering;

    constructor() {
      super(2, longestSeconds * sampleRate, sampleRate);
      contexts.push(this);
    }

    get state() {
      if (answerInCall) return "interrupted";
      return this.isSuspended ? "suspended" : "running";
    }

    async resume() {
      await answerInCall?.();
      if (this.isSuspended) this.runs.push({ startMs: nowMs, from: this.currentTime });
      this.isSuspended = false;
    }

    #go() {
      if (this.#rendering) super.resume();
      return (this.#rendering ??= this.startRendering());
    }

    async renderUntil(ms) {
      if (this.isSuspended) return;
      const { startMs, from } = this.runs.at(-1);
      const blocks = Math.floor(((from + (ms - startMs) / 1000) * sampleRate) / framesPerBlock);
      const seconds = (blocks * framesPerBlock) / sampleRate;
      if (seconds <= this.currentTime) return;
      const reached = super.suspend(seconds);
      this.#go();
      await reached;
    }

    renderTheRest() {
      return this.#go();
    }
  };

  async function advanceTo(ms) {
    for (const context of contexts) await context.renderUntil(ms);
    nowMs = ms;
  }

  async function find(selector) {
    for (let tries = 0; tries < 2000; tries++) {
      const found = [...document.querySelectorAll(selector)];
      if (found.length > 0) return found;
      await pause(10);
    }
    throw new Error(`The page has no ${selector}`);
  }

  const channels = [0, 1].map(() => new Float32Array(longestSeconds * sampleRate));

  function excerpt(channel, from, to) {
    if (!(from < to && to <= Math.min(nowMs / 1000, longestSeconds))) {
      throw new Error(`${from} to ${to} s wasn't recorded`);
    }
    return channel.subarray(from * sampleRate, to * sampleRate);
  }

  // Goertzel's algorithm.
  function powerAt(samples, hertz) {
    const turn = 2 * Math.cos((2 * Math.PI * hertz) / sampleRate);
    let last = 0;
    let before = 0;
    for (let i = 0; i < samples.length; i++) {
      const next = samples[i] + turn * last - before;
      before = last;
      last = next;
    }
    return last * last + before * before - turn * last * before;
  }

  return {
    // This and `wait` return the time afterward, in seconds.
    async click(label) {
      const [control] = await find(`[aria-label="${label}"]`);
      control.dispatchEvent(new MouseEvent("click", { bubbles: true }));
      return this.wait(0);
    },

    async press(key) {
      const [main] = await find("main");
      main.dispatchEvent(new KeyboardEvent("keydown", { key, bubbles: true }));
      return this.wait(0);
    },

    async wait(seconds) {
      const endMs = nowMs + seconds * 1000;
      for (;;) {
        await pause(0);
        const [next] = [...timers.values()].sort((a, b) => a.dueMs - b.dueMs);
        if (!next || next.dueMs > endMs) break;
        await advanceTo(next.dueMs);
        if (timers.delete(next.id)) next.run();
      }
      await advanceTo(endMs);
      return nowMs / 1000;
    },

    // A phone call suspends the sound. Until it's over, `resume` "fails" or "hangs", and after it
    // the page has to ask again.
    startCall(resume) {
      const refusal = new DOMException("A call is going on", "InvalidStateError");
      answerInCall = () => (resume === "fails" ? Promise.reject(refusal) : new Promise(() => {}));
      for (const context of contexts) context.isSuspended = true;
    },

    endCall() {
      answerInCall = undefined;
    },

    labels: async (selector) => (await find(selector)).map((element) => element.ariaLabel),
    text: async (selector) => (await find(selector))[0].textContent,

    // Ends the recording, so that it can be measured.
    async stop() {
      for (const context of contexts) {
        const buffer = await context.renderTheRest();
        context.runs.forEach(({ startMs, from }, run) => {
          const to = context.runs[run + 1]?.from ?? longestSeconds;
          const start = frameAt(startMs / 1000);
          channels.forEach((mix, side) => {
            const samples = buffer.getChannelData(side).subarray(frameAt(from), frameAt(to));
            const end = Math.min(mix.length, start + samples.length);
            for (let i = start; i < end; i++) mix[i] += samples[i - start];
          });
        });
      }
    },

    // The largest sample on either side, where 1 is all that a speaker can play.
    peak(from, to) {
      const largest = (samples) => samples.reduce((most, x) => Math.max(most, Math.abs(x)), 0);
      return Math.max(...channels.map((channel) => largest(excerpt(channel, from, to))));
    },

    // The strongest pitch within three octaves of A5, in cents above A4. Vibrato spreads a note
    // out, so this is the center of the power that's within a whole tone of the strongest.
    pitch(from, to) {
      const taper = (x, i, all) => x * Math.sin((Math.PI * i) / all.length) ** 2;
      const samples = excerpt(channels[0], from, to).map(taper);
      const spectrum = [];
      for (let cents = -2400; cents <= 4800; cents += 3) {
        spectrum.push({ cents, power: powerAt(samples, 440 * 2 ** (cents / 1200)) });
      }
      const strongest = spectrum.reduce((a, b) => (b.power > a.power ? b : a));
      const near = spectrum.filter(({ cents }) => Math.abs(cents - strongest.cents) <= 200);
      const total = (of) => near.reduce((sum, line) => sum + of(line), 0);
      return total(({ cents, power }) => cents * power) / total(({ power }) => power);
    },
  };
})();
