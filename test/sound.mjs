#!/usr/bin/env node
// Listens to the game.
import assert from "node:assert/strict";
import { play } from "./chromium.mjs";

// This runs in the page. It counts the tones, and taps what reaches the speakers. It also makes
// Chromium a strict browser, whose audio starts or resumes only within a click, a tap or a key press.
function eavesdrop() {
  const isGesture = event => ["keydown", "pointerup", "click", "change"].includes(event?.type)
    || event?.type === "pointerdown" && event.pointerType === "mouse";
  const { start } = OscillatorNode.prototype, { connect } = AudioNode.prototype;
  let ear;

  window.audio = null;
  window.tones = 0;
  window.AudioContext = class extends AudioContext {
    constructor(...options) {
      super(...options);
      window.audio = this;
      ear = new AnalyserNode(this, { fftSize: 32768 });
      if (!isGesture(window.event)) this.suspend();
    }

    resume() { return isGesture(window.event) ? super.resume() : new Promise(() => {}); }
  };
  OscillatorNode.prototype.start = function (time) {
    window.tones++;
    start.call(this, time);
  };
  AudioNode.prototype.connect = function (target) {
    if (target === this.context.destination) connect.call(this, ear);
    return connect.call(this, target);
  };
  window.loudness = () => {
    const samples = new Float32Array(32768);
    ear?.getFloatTimeDomainData(samples);
    return Math.max(...samples);
  };
}

const listen = steps => play(steps, `(${eavesdrop})()`);
const flinching = `document.querySelector('[aria-label="The slime is flinching"]')`;

// With the sound on, a poke is heard. Muted, the same play starts no tone.
await listen(async tab => {
  await tab.click(".start button");
  await tab.key("keyDown", "ArrowUp", "ArrowUp");
  assert(await tab.read("audio !== null"), "the audio is started by the first key press at the latest");
  await tab.until(flinching);
  assert(await tab.read("tones") >= 2, "a poke starts its two tones");
  await tab.until("loudness() > 0.05");
  await tab.key("keyUp", "ArrowUp", "ArrowUp");

  await tab.press("r", "KeyR");
  await tab.press("m", "KeyM");
  await tab.read("tones = 0");
  await tab.key("keyDown", "ArrowUp", "ArrowUp");
  await tab.until(flinching);
  assert.equal(await tab.read("tones"), 0, "a muted poke starts no tone");
});
