#!/usr/bin/env node
// Listens to the game.
import assert from "node:assert/strict";
import { play } from "./chromium.mjs";

// This runs in the page. It counts the tones, and taps what reaches the speakers. It also makes
// Chromium a strict browser, whose audio starts or resumes only within a click, a tap or a key press.
function eavesdrop() {
  const isGesture = event => ["keydown", "pointerup", "click", "change"].includes(event?.type)
    || event?.type === "pointerdown" && event.pointerType === "mouse";
  const { start } = OscillatorNode.prototype, { connect } = AudioNode.prototype;
  let ear;

  window.audio = null;
  window.tones = 0;
  window.AudioContext = class extends AudioContext {
    constructor(...options) {
      super(...options);
      window.audio = this;
      ear = new AnalyserNode(this, { fftSize: 32768 });
      if (!isGesture(window.event)) this.suspend();
    }

    resume() { return isGesture(window.event) ? super.resume() : new Promise(() => {}); }
  };
  OscillatorNode.prototype.start = function (time) {
    window.tones++;
    start.call(this, time);
  };
  AudioNode.prototype.connect = function (target) {
    if (target === this.context.destination) connect.call(this, ear);
    return connect.call(this, target);
  };
  window.loudness = () => {
    const samples = new Float32Array(32768);
    ear?.getFloatTimeDomainData(samples);
    return Math.max(...samples);
  };
}

const listen = steps => play(steps, `(${eavesdrop})()`);
const flinching = `document.querySelector('[aria-label="The slime is flinching"]')`;

// With the sound on, a poke is heard. Muted, the same play starts no tone.
await listen(async tab => {
  await tab.click(".start button");
  await tab.key("keyDown", "ArrowUp", "ArrowUp");
  assert(await tab.read("audio !== null"), "the audio is started by the first key press at the latest");
  await tab.until(flinching);
  assert(await tab.read("tones") >= 2, "a poke starts its two tones");
  await tab.until("loudness() > 0.05");
  await tab.key("keyUp", "ArrowUp", "ArrowUp");

  await tab.press("r", "KeyR");
  await tab.press("m", "KeyM");
  await tab.read("tones = 0");
  await tab.key("keyDown", "ArrowUp", "ArrowUp");
  await tab.until(flinching);
  assert.equal(await tab.read("tones"), 0, "a muted poke starts no tone");
});

const space = tab => tab.press(" ", "Space");

// Takes some steps, lets the game run on for a third of a second, and counts the tones.
async function tonesFrom(tab, steps) {
  await tab.read("tones = 0");
  await steps();
  await tab.until(`clockSeconds() > ${await tab.seconds() + 0.3}`);
  return tab.read("tones");
}

// These all come in one task, so no tick passes between them.
const pressAtOnce = (tab, ...keys) => tab.read(`
  for (const [key, code] of ${JSON.stringify(keys)}) {
    for (const type of ["keydown", "keyup"]) document.body.dispatchEvent(new KeyboardEvent(type, { key, code, bubbles: true }));
  }`);

// Squaring up makes one click. Each check starts afresh, long before anything else sounds.
await listen(async tab => {
  const [spaceKey, p, r] = [[" ", "Space"], ["p", "KeyP"], ["r", "KeyR"]];
  const holdSpace = async () => {
    await tab.key("keyDown", ...spaceKey);
    for (let i = 0; i < 3; i++) {
      await tab.read("new Promise(requestAnimationFrame)");
      await tab.send("Input.dispatchKeyEvent", { type: "keyDown", key: " ", code: "Space", autoRepeat: true });
    }

    await tab.key("keyUp", ...spaceKey);
  };
  const checks = [
    ["a press", 1, () => space(tab)],
    ["a held press", 1, holdSpace],
    ["a press, and then a pause", 0, () => pressAtOnce(tab, spaceKey, p, p)],
    ["a press, and then a new attempt", 0, () => pressAtOnce(tab, spaceKey, r).then(() => tab.click(".hint button"))],
    ["a muted press", 0, () => tab.press("m", "KeyM").then(() => space(tab))],
  ];

  await tab.click(".start button");
  for (const [name, clicks, steps] of checks) {
    await tab.press(...r);
    assert.equal(await tonesFrom(tab, () => space(tab)), 0, "waking the slime makes no click");
    assert.equal(await tonesFrom(tab, steps), clicks, name);
  }
});

async function tap(tab, selector) {
  await tab.send("Input.dispatchTouchEvent", { type: "touchStart", touchPoints: [await tab.middleOf(selector)] });
  await tab.send("Input.dispatchTouchEvent", { type: "touchEnd", touchPoints: [] });
}

// Whatever the player does next brings back audio that the browser has suspended.
await listen(async tab => {
  await tap(tab, ".start button");
  await tab.until("audio?.state === 'running'");
  const gestures = [
    () => tab.click(".hint button"),
    () => tab.key("keyDown", "ArrowLeft", "ArrowLeft"),
    () => tap(tab, "canvas"),
    () => tab.press("p", "KeyP"),
    () => tab.press("x", "KeyX"),
    () => tab.click("dialog h2"),
    () => tap(tab, "dialog .primary"),
    async () => tab.mouse("mousePressed", await tab.middleOf("canvas")),
  ];
  for (const gesture of gestures) {
    await tab.read("audio.suspend()");
    await gesture();
    await assert.doesNotReject(tab.until("audio.state === 'running'"), `after ${gesture}`);
  }
});

// A game that's loaded muted has its audio as soon as the sound is switched on, by any switch.
const switches = [
  tab => tab.press("m", "KeyM"),
  tab => tab.click('[aria-label="Mute"]'),
  tab => tab.press("p", "KeyP").then(() => tab.click("dialog input")),
];
await listen(async tab => {
  await tab.click(".start button");
  for (const switchOn of switches) {
    await tab.press("m", "KeyM");
    await tab.visit(await tab.read("location.href"));
    await tab.click(".start button");
    await tab.click(".hint button");
    assert(await tab.has('[aria-label="Mute"][aria-pressed="true"]'));
    await switchOn(tab);
    await assert.doesNotReject(tab.until("audio?.state === 'running'"), `after ${switchOn}`);
  }
});
