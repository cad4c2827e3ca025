#!/usr/bin/env node
// R, P and M on other keyboard layouts. Each press gives what the key types, and then its place.
import assert from "node:assert/strict";
import { play } from "./chromium.mjs";

const wakeButton = ".hint button";
const pauseCard = 'dialog[aria-label="Paused"]';

await play(async tab => {
  await tab.click(".start button");
  await tab.click(wakeButton);

  await tab.press("з", "KeyP");
  assert(await tab.has(pauseCard), "on a Russian layout, P's place pauses");
  await tab.press("з", "KeyP");
  assert(!await tab.has(pauseCard), "on a Russian layout, P's place resumes");
  await tab.press("ь", "KeyM");
  assert(await tab.has('[aria-label="Mute"][aria-pressed="true"]'), "on a Russian layout, M's place mutes");
  await tab.press("к", "KeyR");
  assert(await tab.has(wakeButton), "on a Russian layout, R's place starts over");

  await tab.click(wakeButton);
  await tab.press("p", "KeyR");
  assert(await tab.has(pauseCard) && !await tab.has(wakeButton), "on Colemak, P only pauses");
  await tab.press("p", "KeyR");
  await tab.key("keyDown", "r", "KeyS");
  assert(await tab.has('.held[aria-label="Back up"]') && !await tab.has(wakeButton), "on Colemak, R only backs up");
});
