#!/usr/bin/env node
// R, P and M on other keyboard layouts. Each press gives what the key types, and then its place.
import assert from "node:assert/strict";
import { play } from "./chromium.mjs";

const wakeButton = ".hint button";
const pauseCard = 'dialog[aria-label="Paused"]';

await play(async tab => {
  await tab.click(".start button");
  await tab.click(wakeButton);

  await tab.press("з", "KeyP");
  assert(await tab.has(pauseCard), "on a Russian layout, P's place pauses");
  await tab.press("з", "KeyP");
  assert(!await tab.has(pauseCard), "on a Russian layout, P's place resumes");
  await tab.press("ь", "KeyM");
  assert(await tab.has('[aria-label="Mute"][aria-pressed="true"]'), "on a Russian layout, M's place mutes");
  await tab.press("к", "KeyR");
  assert(await tab.has(wakeButton), "on a Russian layout, R's place starts over");

  await tab.click(wakeButton);
  await tab.press("p", "KeyR");
  assert(await tab.has(pauseCard) && !await tab.has(wakeButton), "on Colemak, P only pauses");
  await tab.press("p", "KeyR");
  await tab.key("keyDown", "r", "KeyS");
  assert(await tab.has('.held[aria-label="Back up"]') && !await tab.has(wakeButton), "on Colemak, R only backs up");
});

// What each layout types at these places, and then what each of those keys has to do.
const places = ["KeyR", "KeyP", "KeyM", "KeyS", "KeyH", "KeyV", "Semicolon"];
const layouts = {
  "US":                 ["r p m s h v ;", "restart pause mute back - - -"],
  "US, Caps Lock":      ["R P M S H V ;", "restart pause mute back - - -"],
  "Colemak":            ["p ; m r h v o", "pause - mute back - - -"],
  "Dvorak":             ["p l m o d k s", "pause - mute back - - -"],
  "French":             ["r p , s h v m", "restart pause - back - - mute"],
  "Turkish F":          ["ı p s i t c y", "- pause - back - - -"],
  "Russian":            ["к з ь ы р м ж", "restart pause mute back - - -"],
  "Russian, Caps Lock": ["К З Ь Ы Р М Ж", "restart pause mute back - - -"],
  "Greek":              ["ρ π μ σ η ω Dead", "restart pause mute back - - -"],
  "Hebrew":             ["ר פ צ ד י ה ף", "restart pause mute back - - -"],
  "Arabic":             ["ق ح ة س ا ر ك", "restart pause mute back - - -"],
  "Hindi":              ["ी ज स े प न च", "restart pause mute back - - -"],
  "no other alphabet":  ["Dead ẞ µ 1 ə € é", "- - - back - - -"],
};

// Presses a key during play, and says what it did.
async function effectOf(tab, key, place) {
  const signs = { restart: wakeButton, pause: pauseCard, mute: '[aria-pressed="true"]', back: '.held[aria-label="Back up"]' };
  const look = () => tab.read(`${JSON.stringify(Object.values(signs))}.map(it => !!document.querySelector(it))`);
  const before = await look();
  await tab.key("keyDown", key, place);
  const after = await look();
  await tab.key("keyUp", key, place);
  return Object.keys(signs).filter((_, i) => before[i] !== after[i]).join("+") || "-";
}

await play(async tab => {
  await tab.click(".start button");
  const mistakes = [];
  for (const [name, [typed, wanted]] of Object.entries(layouts)) {
    const effects = [];
    for (const [i, key] of typed.split(" ").entries()) {
      await tab.press("r", "KeyR");
      await tab.press("ArrowLeft", "ArrowLeft");
      effects.push(await effectOf(tab, key, places[i]));
    }

    if (effects.join(" ") !== wanted) mistakes.push(`${name}: ${effects.join(" ")}`);
  }

  assert.deepEqual(mistakes, []);
});
