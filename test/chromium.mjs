// Plays the built site in Chromium, for what a page test can't do, such as typing on another keyboard
// layout. Time is real here, so the scripts wait for what they expect, and not for a set time.
import { spawn } from "node:child_process";
import { once } from "node:events";
import { mkdtemp, readFile, rm } from "node:fs/promises";
import { createServer } from "node:http";
import { tmpdir } from "node:os";
import { extname, join } from "node:path";
import { setTimeout as sleep } from "node:timers/promises";

const patienceMs = 60_000;
const types = { ".html": "text/html", ".js": "text/javascript", ".css": "text/css", ".svg": "image/svg+xml" };

async function serve(request, response) {
  const path = new URL(request.url, "http://site").pathname.replace(/\/$/, "/index.html");
  const body = await readFile(join(process.env.SITE, path)).catch(() => null);
  response.writeHead(body ? 200 : 404, { "content-type": types[extname(path)] ?? "text/plain" }).end(body);
}

// Returns a function that makes a call in the DevTools protocol.
function connect(chromium) {
  const waiting = new Map();
  let lastId = 0, unread = "";
  chromium.stdio[4].setEncoding("utf8").on("data", text => {
    const messages = (unread + text).split("\0");
    unread = messages.pop();
    for (const reply of messages.map(it => JSON.parse(it))) waiting.get(reply.id)?.(reply);
  });

  return (method, params, sessionId) => new Promise((resolve, reject) => {
    waiting.set(++lastId, ({ result, error }) => error ? reject(new Error(error.message)) : resolve(result));
    setTimeout(() => reject(new Error(`${method} got no answer`)), patienceMs).unref();
    chromium.stdio[3].write(JSON.stringify({ id: lastId, method, params, sessionId }) + "\0");
  });
}

class Tab {
  constructor(send) { this.send = send; }

  // This gives the page none of the rights that a click would.
  async read(expression) {
    const { result, exceptionDetails } =
      await this.send("Runtime.evaluate", { expression, returnByValue: true, awaitPromise: true });
    if (exceptionDetails) throw new Error(`${expression}: ${result.description}`);
    return result.value;
  }

  async until(condition) {
    const deadline = Date.now() + patienceMs;
    while (!await this.read(`Boolean(${condition})`)) {
      if (Date.now() > deadline) throw new Error(`This never came true: ${condition}`);
      await sleep(20);
    }
  }

  // The canvas gets its size at the first frame, so by then the page's script is running.
  async visit(url) {
    await this.send("Page.navigate", { url });
    await this.until("document.querySelector('canvas[width]')");
  }

  resize(width, height) {
    return this.send("Emulation.setDeviceMetricsOverride", { width, height, deviceScaleFactor: 1, mobile: false });
  }

  seconds() { return this.read("clockSeconds()"); }
  has(selector) { return this.read(`document.querySelector('${selector}') !== null`); }
  key(type, key, code) { return this.send("Input.dispatchKeyEvent", { type, key, code }); }

  async press(key, code) {
    await this.key("keyDown", key, code);
    await this.key("keyUp", key, code);
  }

  async middleOf(selector) {
    await this.until(`document.querySelector('${selector}')`);
    const box = await this.read(`document.querySelector('${selector}').getBoundingClientRect().toJSON()`);
    return { x: box.x + box.width / 2, y: box.y + box.height / 2 };
  }

  async mouse(type, point) {
    await this.send("Input.dispatchMouseEvent", { type, ...point, button: "left", clickCount: 1 });
  }

  async click(selector) {
    const point = await this.middleOf(selector);
    await this.mouse("mousePressed", point);
    await this.mouse("mouseReleased", point);
  }
}

// This runs in every page, and gives it a way to read the game's clock.
function addClockReader() {
  window.clockSeconds = () => parseFloat(document.querySelector(".clock").textContent);
}

// This runs in the page, as a prelude. Each frame then takes `frameMs` of the page's time.
export function takeOverClock() {
  const request = requestAnimationFrame;
  let now = 0, lastFrame;
  window.frameMs = 0;
  window.requestAnimationFrame = callback => request(frame => {
    if (frame !== lastFrame) now += frameMs;
    lastFrame = frame;
    callback(now);
  });
}

// Opens the title screen in a new browser. `prelude` is a script to run before the page's own.
export async function play(steps, prelude = "", graphics = ["--disable-gpu"]) {
  const server = createServer(serve).listen(0, "127.0.0.1");
  const profile = await mkdtemp(join(tmpdir(), "slime-"));
  const chromium = spawn(
    process.env.CHROME_PATH || process.env.CHROME || "chromium",
    [
      "--headless", "--remote-debugging-pipe", `--user-data-dir=${profile}`, ...graphics,
      "--disable-background-networking", "--autoplay-policy=document-user-activation-required",
      // This is the setting that the page tests go by too.
      ...process.env.STET_NO_BROWSER_SANDBOX === "1" ? ["--no-sandbox"] : [],
    ],
    { stdio: ["ignore", "ignore", "ignore", "pipe", "pipe"] },
  );
  const closed = once(chromium, "close");

  try {
    const send = connect(chromium);
    const { targetId } = await send("Target.createTarget", { url: "about:blank" });
    const { sessionId } = await send("Target.attachToTarget", { targetId, flatten: true });
    const tab = new Tab((method, params) => send(method, params, sessionId));
    await tab.resize(800, 560);
    await tab.send("Emulation.setFocusEmulationEnabled", { enabled: true });
    await tab.send("Page.enable");
    await tab.send("Page.addScriptToEvaluateOnNewDocument", { source: `(${addClockReader})(); ${prelude}` });
    await tab.visit(`http://127.0.0.1:${server.address().port}/`);
    await steps(tab, send);
  } finally {
    chromium.kill();
    await closed;
    server.close();
    await rm(profile, { recursive: true, maxRetries: 10 });
  }
}
