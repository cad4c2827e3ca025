#!/usr/bin/env node
// Has the browser lose its graphics process, as it does when a driver resets.
import assert from "node:assert/strict";
import { play, takeOverClock } from "./chromium.mjs";

// With these the canvas is drawn by a GPU, though that's one made of software.
const gpu = [
  "--use-gl=angle", "--use-angle=swiftshader", "--enable-unsafe-swiftshader", "--ignore-gpu-blocklist",
  "--enable-gpu-rasterization",
];

// This runs in the page. It reads a small copy of the canvas, since a browser takes a canvas that's
// often read away from the GPU.
function watch() {
  window.restorations = 0;
  addEventListener("contextrestored", () => restorations++, true);
  window.look = () => {
    const pen = new OffscreenCanvas(80, 50).getContext("2d", { willReadFrequently: true });
    pen.drawImage(document.querySelector("canvas"), 0, 0, 80, 50);
    return pen.getImageData(0, 0, 80, 50).data;
  };
  window.differences = before => look().filter((value, i) => Math.abs(value - before[i]) > 8).length;
}

const frames = (tab, count) => tab.read(`(async () => {
  for (let i = 0; i < ${count}; i++) await new Promise(requestAnimationFrame);
})()`);

async function pass(tab, frameCount) {
  await tab.read("frameMs = 100");
  await frames(tab, frameCount);
  await tab.read("frameMs = 0");
}

// No time passes in the page, so its picture has to come back just as it was.
async function comesBack(tab, browser, name) {
  await frames(tab, 2);
  await tab.read("before = look(), restorations = 0");
  await browser("Browser.crashGpuProcess");
  await tab.until("restorations > 0");
  await assert.doesNotReject(tab.until("differences(before) === 0"), `${name} comes back whole`);
}

// Such a GPU is slow, so the window is small.
const withGpu = steps => play(async (tab, browser) => {
  await tab.resize(320, 480);
  await steps(tab, browser);
}, `(${takeOverClock})(); (${watch})()`, gpu);

await withGpu(async (tab, browser) => {
  await tab.click(".start button");
  await tab.press(" ", "Space");
  await pass(tab, 10);
  await tab.press("p", "KeyP");
  const paused = await tab.seconds();
  await comesBack(tab, browser, "The Pantry");

  await tab.click("dialog .primary");
  await frames(tab, 2);
  assert(paused > 0 && await tab.seconds() === paused, "it's the same attempt");
  assert.equal(await tab.read("differences(before)"), 0);
  await tab.read("frameMs = 100");
  await tab.until(`clockSeconds() > ${paused}`);
});

// So does all that the other screens draw, and again after a second reset. The Great Kitchen has one
// of nearly everything.
const screens = {
  "the title": async () => {},
  "The Great Kitchen": tab => tab.read("document.querySelector('.dungeons li:last-child button').click()"),
};
for (const [name, reach] of Object.entries(screens)) {
  await withGpu(async (tab, browser) => {
    await reach(tab);
    await comesBack(tab, browser, name);
    await comesBack(tab, browser, `${name}, a second time,`);
  });
}
