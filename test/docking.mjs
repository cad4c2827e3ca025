#!/usr/bin/env node
// Watches every frame as the key passes a keyhole on a phone.
import assert from "node:assert/strict";
import { play, takeOverClock } from "./chromium.mjs";

// This runs in the page. It knows a keyhole by the size of its case, and the key by its glow, which
// is the last of that size in a frame.
function spy() {
  const pen = CanvasRenderingContext2D.prototype, { roundRect, createRadialGradient } = pen;
  let keyholes = [], key;

  // Where a rectangle of the pen's is in the window.
  function boxOf(pen, x, y, width, height) {
    const canvas = pen.canvas.getBoundingClientRect();
    const [from, to] = [{ x, y }, { x: x + width, y: y + height }].map(it => pen.getTransform().transformPoint(it));
    return new DOMRect(canvas.x + from.x, canvas.y + from.y, to.x - from.x, to.y - from.y);
  }

  pen.roundRect = function (x, y, width, height, rounding) {
    if (width === 70 && height === 48) keyholes.push({ box: boxOf(this, x, y, width, height), mouth: boxOf(this, 0, 0, 0, 0) });
    roundRect.call(this, x, y, width, height, rounding);
  };
  pen.createRadialGradient = function (x, y, ...rest) {
    if (rest.at(-1) === 60) key = boxOf(this, x - 46, y - 46, 92, 92);
    return createRadialGradient.call(this, x, y, ...rest);
  };

  const boxes = selector => [...document.querySelectorAll(selector)].map(it => it.getBoundingClientRect());
  const overlap = (a, b) => a.left < b.right && b.left < a.right && a.top < b.bottom && b.top < a.bottom;
  const isWithin = (a, b) => b.left <= a.left && a.right <= b.right && b.top <= a.top && a.bottom <= b.bottom;
  window.pads = () => JSON.stringify(boxes(".pads button"));

  // Plays on until a time, and looks at each frame that has the key's middle within a key's length
  // of a keyhole.
  window.watch = async until => {
    const faults = [];
    let dockings = 0;
    for (frameMs = 100; clockSeconds() < until;) {
      keyholes = [];
      await new Promise(requestAnimationFrame);
      const [canvas] = boxes("canvas");
      for (const { box, mouth } of keyholes) {
        const distance = Math.hypot(key.x + key.width / 2 - mouth.x, key.y + key.height / 2 - mouth.y);
        if (distance > key.width) continue;
        dockings++;
        if (!isWithin(key, canvas)) faults.push(`${clockSeconds()} s: the key is cut off`);
        if (!isWithin(box, canvas)) faults.push(`${clockSeconds()} s: the keyhole is cut off`);
        if (boxes(".pads button").some(pad => overlap(pad, box))) faults.push(`${clockSeconds()} s: a pad is over the keyhole`);
      }
    }

    frameMs = 0;
    return { faults, dockings };
  };
}

// Wakes the slime in a dungeon, counting from 1, and touches nothing more.
async function drift(tab, dungeon, size, until) {
  await tab.resize(...size);
  await tab.read(`document.querySelector('.dungeons li:nth-child(${dungeon}) button').click()`);
  await tab.until("document.querySelector('.dungeon canvas[width]')");
  const pads = await tab.read("pads()");
  await tab.press(" ", "Space");
  const { faults, dockings } = await tab.read(`watch(${until})`);
  const name = `dungeon ${dungeon} at ${size.join(" by ")}`;
  assert.deepEqual(faults, [], name);
  assert(dockings >= 20, `the key comes by a keyhole in ${name}`);
  assert.equal(await tab.read("pads()"), pads, `the pads stay put in ${name}`);
  await tab.click('[aria-label="All dungeons"]');
  await tab.until("document.querySelector('.dungeons')");
}

await play(async tab => {
  await tab.send("Emulation.setTouchEmulationEnabled", { enabled: true });
  await tab.until("matchMedia('(pointer: coarse)').matches");

  // In Mind the Gap, the key is by the keyhole from 36.5 s to 40 s.
  for (const size of [[667, 375], [568, 320]]) await drift(tab, 3, size, 41);

  // These doors are in a north wall and a south one. The screens leave the pads a narrow gap, none,
  // a wide one, and a row of their own.
  for (const size of [[568, 320], [480, 320], [844, 390], [320, 560]]) {
    await drift(tab, 4, size, 10);
    await drift(tab, 10, size, 24);
  }
}, `(${takeOverClock})(); (${spy})()`);
