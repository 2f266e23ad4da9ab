// Opens the built site in Chromium, for checks that need its pixels or forced colors. A page test
// can get at neither.
import { spawn } from "node:child_process";
import { once } from "node:events";
import { existsSync, mkdtempSync, readFileSync, rmSync } from "node:fs";
import { createServer } from "node:http";
import { tmpdir } from "node:os";
import { delimiter, extname, join } from "node:path";
import { setTimeout as sleep } from "node:timers/promises";
import { inflateSync } from "node:zlib";

const types = { ".html": "text/html", ".css": "text/css", ".js": "text/javascript" };

// Runs `check` with a tab, and then stops the browser and the server.
export async function withTab(check) {
  const server = createServer(serve).listen(0, "127.0.0.1");
  await once(server, "listening");
  const profile = mkdtempSync(join(tmpdir(), "balloon-"));
  const flags = ["--headless", "--remote-debugging-pipe", `--user-data-dir=${profile}`];

  // Chromium won't start as root with its sandbox.
  if (process.getuid?.() === 0) flags.push("--no-sandbox");
  const browser = spawn(findChromium(), flags, {
    stdio: ["ignore", "ignore", "ignore", "pipe", "pipe"],
  });
  const exited = once(browser, "exit");
  const send = connect(browser);
  try {
    const { targetId } = await send("Target.createTarget", { url: "about:blank" });
    const { sessionId } = await send("Target.attachToTarget", { targetId, flatten: true });
    const origin = `http://127.0.0.1:${server.address().port}`;
    await check(new Tab(origin, (method, params) => send(method, params, sessionId)));
  } finally {
    send("Browser.close");
    await exited;
    server.close();
    rmSync(profile, { recursive: true, maxRetries: 10 });
  }
}

// Prints a fault and has the script fail, but goes on to find the others.
export function expect(isRight, fault) {
  if (isRight) return;
  console.error(fault);
  process.exitCode = 1;
}

function serve(request, response) {
  const path = new URL(request.url, "http://site").pathname;
  const file = join(process.env.SITE, path === "/" ? "index.html" : path);
  response.setHeader("content-type", types[extname(file)] ?? "text/html");
  response.end(existsSync(file) ? readFileSync(file) : "<title>Blank</title>");
}

function findChromium() {
  const names = ["chrome-headless-shell", "chromium", "chromium-browser", "google-chrome"];
  const folders = process.env.PATH.split(delimiter);
  const found = names.flatMap((name) => folders.map((it) => join(it, name))).find(existsSync);
  if (!found) throw new Error("Chromium isn't on the PATH");
  return found;
}

// The DevTools protocol is JSON, with a zero byte after each message.
function connect(browser) {
  const waiting = new Map();
  let lastId = 0;
  let unread = "";
  browser.stdio[4].setEncoding("utf8").on("data", (text) => {
    const messages = (unread + text).split("\0");
    unread = messages.pop();
    for (const reply of messages.map((it) => JSON.parse(it))) waiting.get(reply.id)?.(reply);
  });

  return async (method, params, sessionId) => {
    const id = ++lastId;
    browser.stdio[3].write(JSON.stringify({ id, method, params, sessionId }) + "\0");
    const { result, error } = await new Promise((resolve) => waiting.set(id, resolve));
    if (error) throw new Error(`${method}: ${error.message}`);
    return result;
  };
}

class Tab {
  constructor(origin, send) {
    this.origin = origin;
    this.send = send;
  }

  // Runs a function in the page.
  async run(code, ...args) {
    const expression = `(${code})(...${JSON.stringify(args)})`;
    const options = { expression, awaitPromise: true, returnByValue: true };
    const { result, exceptionDetails } = await this.send("Runtime.evaluate", options);
    if (exceptionDetails) throw new Error(result.description);
    return result.value;
  }

  async resize(width, height) {
    const metrics = { width, height, deviceScaleFactor: 1, mobile: false };
    await this.send("Emulation.setDeviceMetricsOverride", metrics);
    await this.settle();
  }

  // `features` is such as { "forced-colors": "active" }. The clouds are always held still.
  async emulate(features) {
    const all = Object.entries({ "prefers-reduced-motion": "reduce", ...features });
    await this.send("Emulation.setEmulatedMedia", {
      features: all.map(([name, value]) => ({ name, value })),
    });
  }

  // Opens the page in a browser that has just these saves.
  async open(address, saves = {}) {
    await this.visit("/blank", () => document.title === "Blank");
    await this.run((entries) => {
      localStorage.clear();
      for (const [key, value] of entries) localStorage.setItem(key, JSON.stringify(value));
    }, Object.entries(saves));
    await this.visit(address, () => document.querySelector("main") !== null);
    await this.settle();
  }

  async visit(address, isLoaded) {
    await this.send("Page.navigate", { url: this.origin + address });
    for (let tries = 0; !(await this.run(isLoaded)); tries++) {
      if (tries === 3000) throw new Error(`${address} didn't load`);
      await sleep(20);
    }
  }

  async click(label) {
    await this.run((wanted) => {
      const buttons = [...document.querySelectorAll("button")];
      buttons.find((it) => (it.ariaLabel ?? it.textContent) === wanted).click();
    }, label);
    await this.settle();
  }

  boxOf(selector) {
    return this.run((it) => document.querySelector(it).getBoundingClientRect().toJSON(), selector);
  }

  async hover(selector) {
    const { x, y, width, height } = await this.boxOf(selector);
    await this.mouse("mouseMoved", x + width / 2, y + height / 2);
  }

  // Drags the flag to a place in meters, since the map's very edge can't be pressed.
  async plant(east, south) {
    const { x, y, width } = await this.boxOf("#sky");
    const at = (meters) => (meters * width) / 8000;
    await this.mouse("mousePressed", x + at(2000), y + at(2000), "left");
    await this.mouse("mouseMoved", x + at(east), y + at(south), "left");
    await this.mouse("mouseReleased", x + at(east), y + at(south), "left");
  }

  async mouse(type, x, y, button = "none") {
    await this.send("Input.dispatchMouseEvent", { type, x, y, button, clickCount: 1 });
    await this.settle();
  }

  // Waits for the page to be drawn, with nothing still fading in.
  settle() {
    return this.run(async () => {
      for (const _ of [1, 2]) await new Promise(requestAnimationFrame);
      for (const animation of document.getAnimations()) animation.finish();
    });
  }

  // Gives the color that shows at each point of the window, or of the part in `clip`.
  async picture(clip) {
    const { data } = await this.send("Page.captureScreenshot", { clip, optimizeForSpeed: true });
    return decodePng(Buffer.from(data, "base64"));
  }
}

// Chromium's pictures have eight bits to a channel, and aren't interlaced.
function decodePng(png) {
  const channels = png[25] === 6 ? 4 : 3;
  const stride = 1 + png.readUInt32BE(16) * channels;
  const chunks = [];
  for (let at = 8; at < png.length; at += 12 + png.readUInt32BE(at)) {
    if (png.toString("ascii", at + 4, at + 8) !== "IDAT") continue;
    chunks.push(png.subarray(at + 8, at + 8 + png.readUInt32BE(at)));
  }

  // Each row begins with the number of its filter, which guesses a byte from its neighbors.
  const bytes = inflateSync(Buffer.concat(chunks));
  for (let row = 0; row < bytes.length; row += stride) {
    const filter = filters[bytes[row]];
    for (let at = row + 1; at < row + stride; at++) {
      const before = (it) => (at - row > channels && bytes[it - channels]) || 0;
      bytes[at] += filter(before(at), bytes[at - stride] ?? 0, before(at - stride));
    }
  }

  return (x, y) => {
    const at = Math.floor(y) * stride + 1 + Math.floor(x) * channels;
    return [...bytes.subarray(at, at + 3)];
  };
}

const filters = [
  () => 0,
  (left) => left,
  (_, up) => up,
  (left, up) => (left + up) >> 1,
  (left, up, corner) => {
    const off = (it) => Math.abs(left + up - corner - it);
    return [left, up, corner].reduce((best, it) => (off(it) < off(best) ? it : best));
  },
];
