// Drives the built site in Chromium, for the things that a page test can't do to a browser.
import { spawn, spawnSync } from "node:child_process";
import { once } from "node:events";
import fs from "node:fs";
import http from "node:http";
import os from "node:os";
import path from "node:path";
import { setTimeout as sleep } from "node:timers/promises";

export { sleep };

const { CHROME, CHROME_PATH, SITE, SKIP_FILE } = process.env;

function skip(reason) {
  fs.writeFileSync(SKIP_FILE, reason);
  process.exit(0);
}

const names = [CHROME, CHROME_PATH, "chromium", "chromium-browser", "google-chrome"];
const program = names.find((name) => name && spawnSync(name, ["--version"]).status === 0);
if (!program) skip("It needs Chromium.");

// Chromium won't start where it can't have its sandbox, as when it's run as root. This is tried
// once, on a blank page, so that a browser that hangs or dies during a test still fails it.
function skipUnlessItStarts() {
  const profile = fs.mkdtempSync(path.join(os.tmpdir(), "tracks-"));
  const options = ["--headless", `--user-data-dir=${profile}`, "--dump-dom", "about:blank"];
  const trial = spawnSync(program, options, { encoding: "utf8", timeout: 30_000 });
  fs.rmSync(profile, { recursive: true, force: true, maxRetries: 10 });
  if (trial.status === 0 || trial.error?.code === "ETIMEDOUT") return;
  const lines = trial.stderr.trim().split("\n");
  const complaint = lines.find((line) => line.includes(":FATAL:")) ?? lines.at(-1);
  skip(`Chromium won't start: ${complaint || `it ended with ${trial.signal ?? trial.status}.`}`);
}

skipUnlessItStarts();

const types = { ".html": "text/html", ".js": "text/javascript", ".svg": "image/svg+xml" };

function serve(request, response) {
  const name = new URL(request.url, "http://site").pathname;
  const file = path.join(SITE, name === "/" ? "index.html" : name);
  fs.readFile(file, (error, bytes) => {
    response.writeHead(error ? 404 : 200, { "content-type": types[path.extname(file)] ?? "" });
    response.end(bytes);
  });
}

// Returns a function that sends a command of the DevTools protocol, and waits for its answer.
function connect(browser) {
  const waiting = new Map();
  let unread = "", count = 0;
  browser.stdio[4].setEncoding("utf8").on("data", (text) => {
    const messages = (unread + text).split("\0");
    unread = messages.pop();
    for (const message of messages.map(JSON.parse)) waiting.get(message.id)?.(message);
  });

  return async (method, params, sessionId) => {
    const id = ++count;
    browser.stdio[3].write(JSON.stringify({ id, method, params, sessionId }) + "\0");
    const { result, error } = await new Promise((resolve) => waiting.set(id, resolve));
    if (error) throw new Error(`${method}: ${error.message}`);
    return result;
  };
}

class Tab {
  constructor(toBrowser, sessionId) {
    this.toBrowser = toBrowser;
    this.send = (method, params) => toBrowser(method, params, sessionId);
  }

  // Calls a function in the page.
  async run(code, ...values) {
    const expression = `(${code})(...${JSON.stringify(values)})`;
    const options = { expression, awaitPromise: true, returnByValue: true };
    const { result, exceptionDetails } = await this.send("Runtime.evaluate", options);
    if (exceptionDetails) throw new Error(result.description);
    return result.value;
  }

  async until(condition, ...values) {
    while (!(await this.run(condition, ...values))) await sleep(20);
  }

  // Waits until the page has been painted.
  settle() {
    return this.run(async () => {
      for (let frame = 0; frame < 4; frame++) await new Promise(requestAnimationFrame);
    });
  }

  async press(...keys) {
    for (const key of keys) {
      for (const type of ["keyDown", "keyUp"]) await this.send("Input.dispatchKeyEvent", { type, key });
    }

    await this.settle();
  }

  // Takes a button's label, up to its first comma.
  async click(label) {
    await this.run((label) => {
      const buttons = [...document.querySelectorAll("button")];
      buttons.find((it) => (it.ariaLabel ?? it.textContent).split(",")[0] === label).click();
    }, label);
    await this.settle();
  }

  // A PNG of the window, in base 64.
  async screenshot() {
    return (await this.send("Page.captureScreenshot", { optimizeForSpeed: true })).data;
  }
}

// They would otherwise go on writing to the profile for a moment.
function endHelpers(browser) {
  try {
    process.kill(-browser.pid, "SIGKILL");
  } catch (error) {
    if (error.code !== "ESRCH") throw error;
  }
}

// Opens the game in a new browser, with nothing saved, and closes it once `test` has finished.
// `media` has the media features to pretend, such as { "forced-colors": "active" }.
export async function withGame({ width = 1280, height = 800, media = {}, flags = [] }, test) {
  const server = http.createServer(serve).listen(0, "127.0.0.1");
  await once(server, "listening");
  const profile = fs.mkdtempSync(path.join(os.tmpdir(), "tracks-"));
  const options = ["--headless", "--remote-debugging-pipe", `--user-data-dir=${profile}`, ...flags];
  const stdio = ["ignore", "ignore", "ignore", "pipe", "pipe"];
  const browser = spawn(program, options, { stdio, detached: true });
  const exit = once(browser, "exit");
  const toBrowser = connect(browser);

  async function play() {
    const { targetId } = await toBrowser("Target.createTarget", { url: "about:blank" });
    const { sessionId } = await toBrowser("Target.attachToTarget", { targetId, flatten: true });
    const tab = new Tab(toBrowser, sessionId);
    const features = Object.entries(media).map(([name, value]) => ({ name, value }));
    await tab.send("Emulation.setEmulatedMedia", { features });
    const screen = { width, height, deviceScaleFactor: 1, mobile: false };
    await tab.send("Emulation.setDeviceMetricsOverride", screen);
    await tab.send("Page.navigate", { url: `http://127.0.0.1:${server.address().port}/` });
    await tab.until(() => document.querySelector("#marks") !== null);
    await tab.settle();
    await test(tab);
  }

  async function giveUp() {
    await sleep(180_000, null, { ref: false });
    throw new Error("The test took over three minutes.");
  }

  try {
    await Promise.race([play(), giveUp()]);
  } finally {
    browser.kill();
    await exit;
    endHelpers(browser);
    server.close();
    await fs.promises.rm(profile, { recursive: true, force: true, maxRetries: 10 });
  }
}
