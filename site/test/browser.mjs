// Drives the built site in a Chromium of its own, for what a page test can't do to one: touch it with
// a wide fingertip, restore its tabs, restart its graphics or kill it.
import { spawn } from "node:child_process";
import { EventEmitter, once } from "node:events";
import { mkdtempSync, readFileSync, rmSync } from "node:fs";
import { createServer } from "node:http";
import { tmpdir } from "node:os";
import { extname, join } from "node:path";
import { setTimeout as sleep } from "node:timers/promises";

const types = { ".html": "text/html", ".js": "text/javascript", ".css": "text/css" };

// While this is set, the document arrives and the page's script doesn't.
export const network = { isStalled: false };

const server = createServer((request, response) => {
  if (network.isStalled && extname(request.url) === ".js") return;
  const path = request.url === "/" ? "/index.html" : request.url;
  try {
    const body = readFileSync(join(process.env.SITE, path));
    response.writeHead(200, { "content-type": types[extname(path)] ?? "text/plain" }).end(body);
  } catch {
    response.writeHead(404).end();
  }
});
await once(server.listen(0, "127.0.0.1").unref(), "listening");
const address = `http://127.0.0.1:${server.address().port}/`;

// Waits for `look` to give something true, and returns that.
export async function until(look) {
  for (const deadline = Date.now() + 60_000; Date.now() < deadline; await sleep(20)) {
    // A page can't be looked at just as it's replaced.
    const seen = await look().catch((error) => { if (!/navigated|context/.test(error.message)) throw error; });
    if (seen) return seen;
  }
  throw new Error(`This never came true: ${look}`);
}

// Frames come as usual, but time only passes in them during `fly`, and then a quarter second in each.
// So a flight is quick, and goes the same way on a busy machine.
function holdTheClock() {
  const nextFrame = requestAnimationFrame;
  let frame, now = 0;
  window.framesToFly = 0;
  window.requestAnimationFrame = (draw) => nextFrame((time) => {
    if (time !== frame && framesToFly > 0) [now, framesToFly] = [now + 250, framesToFly - 1];
    frame = time;
    draw(now);
  });
}

// Every page draws the same random numbers, and so has the same rain.
function fixTheRain() {
  let state = 1;
  crypto.getRandomValues = (numbers) => {
    const bytes = new Uint8Array(numbers.buffer, numbers.byteOffset, numbers.byteLength);
    bytes.set(bytes.map(() => state = state * 48271 % 2147483647));
    return numbers;
  };
}

// A browser with a new profile, which goes when the test ends.
export class Browser {
  profile = mkdtempSync(join(tmpdir(), "letter-"));
  replies = new EventEmitter();
  calls = 0;

  constructor(test, ...flags) {
    this.start(...flags);
    test.after(async () => {
      await this.kill();
      rmSync(this.profile, { recursive: true, maxRetries: 10 });
    });
  }

  start(...flags) {
    // Chromium has no sandbox to offer root.
    if (process.getuid() === 0) flags.push("--no-sandbox");
    this.process = spawn(
      process.env.CHROME_PATH ?? "chromium",
      ["--headless", "--remote-debugging-pipe", `--user-data-dir=${this.profile}`, ...flags],
      { stdio: ["ignore", "ignore", "ignore", "pipe", "pipe"], detached: true },
    );
    this.ended = once(this.process, "exit");
    let unread = "";
    this.process.stdio[4].setEncoding("utf8").on("error", () => {}).on("data", (text) => {
      const messages = (unread + text).split("\0");
      unread = messages.pop();
      for (const message of messages.map((it) => JSON.parse(it))) this.replies.emit(message.id, message);
    });
  }

  async send(method, params = {}, sessionId) {
    const id = ++this.calls;
    this.process.stdio[3].write(`${JSON.stringify({ id, method, params, sessionId })}\0`);
    const [reply] = await once(this.replies, id, { signal: AbortSignal.timeout(60_000) })
      .catch(() => [{ error: { message: "no reply" } }]);
    if (reply.error) throw new Error(`${method}: ${reply.error.message}`);
    return reply.result;
  }

  async kill() {
    if (this.process.exitCode === null && !this.process.signalCode) process.kill(-this.process.pid, "SIGKILL");
    await this.ended;
  }

  async quit() {
    await this.send("Browser.close");
    await this.ended;
  }

  async attach(targetId) {
    const { sessionId } = await this.send("Target.attachToTarget", { targetId, flatten: true });
    return new Tab(this, targetId, sessionId);
  }

  async blankTab() {
    return this.attach((await this.send("Target.createTarget", { url: "about:blank" })).targetId);
  }

  // Finds the game in a tab that the browser has brought back by itself.
  async restoredTab() {
    const { targetId } = await until(async () => {
      return (await this.send("Target.getTargets")).targetInfos.find((it) => it.url === address);
    });
    await this.send("Target.activateTarget", { targetId });
    return this.attach(targetId);
  }

  // Closes the tab, and presses Ctrl+Shift+T in another.
  async closeAndReopen(tab) {
    const other = await this.blankTab();
    await this.send("Target.closeTarget", { targetId: tab.targetId });
    await until(async () => (await this.send("Target.getTargets")).targetInfos.every((it) => it.url !== address));
    const keys = { modifiers: 10, key: "T", code: "KeyT", windowsVirtualKeyCode: 84, nativeVirtualKeyCode: 84 };
    await other.send("Input.dispatchKeyEvent", { type: "rawKeyDown", ...keys });
    return this.restoredTab();
  }

  async quitAndRestore() {
    await this.quit();
    this.start("--restore-last-session");
    return this.restoredTab();
  }

  async openGame(width = 1000, height = 640, { isPhone = false } = {}) {
    const tab = await this.blankTab();
    await tab.send("Emulation.setDeviceMetricsOverride", { width, height, deviceScaleFactor: 1, mobile: isPhone });
    await tab.send("Emulation.setTouchEmulationEnabled", { enabled: isPhone });
    await tab.send("Page.enable");
    await tab.send("Page.addScriptToEvaluateOnNewDocument", { source: `(${holdTheClock})(); (${fixTheRain})()` });
    await tab.send("Page.navigate", { url: address });
    await tab.waitFor("#fly-it");
    return tab;
  }
}

class Tab {
  constructor(browser, targetId, sessionId) {
    Object.assign(this, { browser, targetId, sessionId });
  }

  send(method, params) {
    return this.browser.send(method, params, this.sessionId);
  }

  // Calls a function in the page.
  async run(code, ...values) {
    const expression = `(${code})(...${JSON.stringify(values)})`;
    const { result, exceptionDetails } =
      await this.send("Runtime.evaluate", { expression, awaitPromise: true, returnByValue: true });
    if (exceptionDetails) throw new Error(exceptionDetails.exception.description);
    return result.value;
  }

  async reload() {
    await this.run(() => { window.isOld = true; });
    await this.send("Page.reload");
    await until(() => this.run(() => !window.isOld));
  }

  has(selector) {
    return this.run((it) => document.querySelector(it) !== null, selector);
  }

  waitFor(selector) {
    return until(() => this.has(selector));
  }

  text(selector) {
    return this.run((it) => document.querySelector(it)?.textContent, selector);
  }

  box(selector) {
    return this.run((it) => document.querySelector(it).getBoundingClientRect().toJSON(), selector);
  }

  // Presses the button that has this label or text, once there is one.
  press(name) {
    return until(() => this.run((name) => {
      const button = [...document.querySelectorAll("button:enabled")]
        .find((it) => (it.ariaLabel ?? it.textContent).startsWith(name));
      button?.click();
      return button !== undefined;
    }, name));
  }

  async type(selector, text) {
    await this.waitFor(selector);
    await this.run((it) => document.querySelector(it).focus(), selector);
    await this.send("Input.insertText", { text });
  }

  fly(seconds) {
    return this.run(async (seconds) => {
      await new Promise(requestAnimationFrame);
      framesToFly = seconds * 4;
      while (framesToFly > 0) await new Promise(requestAnimationFrame);
      await new Promise(requestAnimationFrame);
    }, seconds);
  }

  // This takes a place on the sheet.
  async pointAt(x, y) {
    const sheet = await this.box("#flat-copy");
    const scale = sheet.width / 760;
    await this.send("Input.dispatchMouseEvent", { type: "mouseMoved", x: sheet.x + x * scale, y: sheet.y + y * scale });
  }

  // Holds the word at this place in the rain until it's gone.
  async wash(word, x, y) {
    await this.pointAt(x, y);
    await until(async () => {
      await this.fly(0.25);
      return !(await this.has(`#flat-copy[aria-label*='${word}']`));
    });
  }

  async flyToTheReply() {
    await until(async () => {
      await this.fly(1);
      return this.has(".arrival");
    });
    await this.run(() => document.querySelector(".reading button")?.click());
    await this.waitFor(".answer");
  }

  // All that the stories' buttons and Letters say has been won or kept.
  async winnings() {
    await this.press("Letters");
    await this.waitFor("dialog");
    const said = await this.run(() => [
      ...[...document.querySelectorAll("nav button")].map((it) => it.ariaLabel),
      document.querySelector("dialog").textContent,
    ].join("\n"));
    await this.press("Close");
    return said;
  }

  touch(type, x, y, fingertip = 24) {
    const touchPoints = [{ x, y, radiusX: fingertip / 2, radiusY: fingertip / 2 }];
    return this.send("Input.dispatchTouchEvent", { type, touchPoints });
  }

  async tap(x, y, fingertip) {
    await this.touch("touchStart", x, y, fingertip);
    await this.touch("touchEnd", x, y, fingertip);
  }
}
