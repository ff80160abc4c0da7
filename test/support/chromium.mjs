// Opens the built site in a real Chromium, for what a page test's tab can't do.
import { spawn } from "node:child_process";
import { once } from "node:events";
import fs from "node:fs";
import http from "node:http";
import os from "node:os";
import path from "node:path";
import { setTimeout as sleep } from "node:timers/promises";

const contentTypes = { ".html": "text/html", ".js": "text/javascript", ".svg": "image/svg+xml" };

// This runs in each page. Its frames keep coming, but their time only moves when `advance` says so.
function holdFrameClock() {
  const request = window.requestAnimationFrame.bind(window);
  let now = 0;
  window.requestAnimationFrame = (callback) => request(() => callback(now));
  const frame = () => new Promise(request);
  window.advance = async (tenths) => {
    for (let i = 0; i < 3; i++) await frame();
    for (let i = 0; i < tenths; i++) {
      now += 100;
      await frame();
    }
    for (let i = 0; i < 3; i++) await frame();
  };
}

async function serve() {
  const server = http.createServer((request, response) => {
    const { pathname } = new URL(request.url, "http://127.0.0.1");
    const file = path.join(process.env.SITE, pathname === "/" ? "index.html" : pathname);
    if (!fs.existsSync(file)) return response.writeHead(404).end();
    response.writeHead(200, { "content-type": contentTypes[path.extname(file)] });
    response.end(fs.readFileSync(file));
  });

  await once(server.listen(0, "127.0.0.1"), "listening");
  return server;
}

// Returns a function that sends a DevTools command down the browser's pipe, and gives its result.
function connect(browser) {
  const waiting = new Map();
  let unread = "", lastId = 0;
  browser.stdio[4].setEncoding("utf8").on("data", (text) => {
    const messages = (unread + text).split("\0");
    unread = messages.pop();
    for (const message of messages.map((it) => JSON.parse(it))) waiting.get(message.id)?.(message);
  });

  return (method, params = {}, sessionId) => new Promise((resolve, reject) => {
    waiting.set(++lastId, ({ result, error }) => error ? reject(Error(error.message)) : resolve(result));
    browser.stdio[3].write(JSON.stringify({ id: lastId, method, params, sessionId }) + "\0");
  });
}

// Tries `check` until it doesn't throw, for up to 20 seconds.
export async function eventually(check) {
  for (const deadline = Date.now() + 20_000; ; await sleep(50)) {
    try {
      return await check();
    } catch (failure) {
      if (Date.now() > deadline) throw failure;
    }
  }
}

class Tab {
  constructor(origin, send) {
    this.origin = origin;
    this.send = send;
  }

  // Calls a function in the page.
  async run(code, ...args) {
    const expression = `(${code})(...${JSON.stringify(args)})`;
    const { result, exceptionDetails } =
      await this.send("Runtime.evaluate", { expression, awaitPromise: true, returnByValue: true });
    if (exceptionDetails) throw Error(result.description);
    return result.value;
  }

  // Takes a step that leaves the page, and waits for another to be drawn.
  async leave(step) {
    const left = await this.run(() => performance.timeOrigin);
    await step();
    await eventually(() => this.run((left) => {
      if (performance.timeOrigin === left || !document.querySelector("main")) throw Error("no page");
    }, left));
  }

  visit(address) {
    return this.leave(() => this.send("Page.navigate", { url: this.origin + address }));
  }

  // Opens a page that has this game saved.
  async resume(game, address) {
    await this.visit("/?wind=999");
    await this.save(game);
    await this.visit(address);
  }

  save(game) { return this.run((text) => sessionStorage.setItem("game", text), JSON.stringify(game)); }

  advance(seconds) { return this.run((tenths) => advance(tenths), Math.round(10 * seconds)); }

  click(label) {
    return eventually(() => this.run((label) => {
      const button = [...document.querySelectorAll("button:enabled")]
        .find((it) => (it.ariaLabel ?? it.innerText).trim() === label);
      if (!button) throw Error(`there's no "${label}" to press in: ${document.body.innerText}`);
      button.click();
    }, label));
  }

  // Clicks the yard, at a place in meters.
  async pin(across, down) {
    const box = await this.run(() => document.querySelector("#yard").getBoundingClientRect().toJSON());
    const [x, y] = [box.x + box.width * across / 20, box.y + box.height * down / 20];
    for (const type of ["mousePressed", "mouseReleased"]) {
      await this.send("Input.dispatchMouseEvent", { type, x, y, button: "left", clickCount: 1 });
    }
  }

  // All that the page shows: its words, the buttons that can be pressed, and each canvas's digest.
  shown() {
    return this.run(async () => {
      await advance(0);
      const all = (selector) => [...document.querySelectorAll(selector)];
      const digest = async (canvas) => {
        const pen = new OffscreenCanvas(300, 300).getContext("2d");
        pen.drawImage(canvas, 0, 0, 300, 300);
        const bytes = await crypto.subtle.digest("SHA-1", pen.getImageData(0, 0, 300, 300).data);
        return btoa(String.fromCharCode(...new Uint8Array(bytes)));
      };

      return {
        words: document.body.innerText.replace(/\s+/g, " "),
        buttons: all("button:enabled").map((it) => it.ariaLabel ?? it.innerText),
        pictures: await Promise.all(all("canvas").map(digest)),
      };
    });
  }

  // The same, once every picture at an end has been painted and the main button is ready.
  async settled() {
    await eventually(() => this.run(() => {
      const isPainted = (canvas) => canvas.width === canvas.height;
      if (![...document.querySelectorAll("canvas")].every(isPainted)) throw Error("a canvas is blank");
      if (!document.querySelector(".primary:enabled")) throw Error("there's no way on");
    }));

    return this.shown();
  }
}

// Runs each of `tests`, which are functions of a Tab under their titles, in a tab of its own.
export async function runTests(flags, tests) {
  // Chromium can't have its sandbox as root, or where Stet has been told that it can't.
  const hasSandbox = process.getuid() !== 0 && !process.env.STET_NO_BROWSER_SANDBOX;
  const [server, profile] = [await serve(), fs.mkdtempSync(path.join(os.tmpdir(), "eye-"))];
  const origin = `http://127.0.0.1:${server.address().port}`;
  const browser = spawn(
    process.env.CHROME ?? process.env.CHROME_PATH ?? "chromium",
    [
      "--headless", "--remote-debugging-pipe", `--user-data-dir=${profile}`, "--window-size=900,600",
      // With less motion, a reveal holds still and can be compared.
      "--force-prefers-reduced-motion", ...(hasSandbox ? [] : ["--no-sandbox"]), ...flags,
    ],
    { stdio: ["ignore", "ignore", "ignore", "pipe", "pipe"], timeout: 600_000 },
  );

  const [send, ended] = [connect(browser), new Promise((resolve) => browser.on("close", resolve))];

  // If the browser ends early, nothing is left to wait for, and Node exits with a failure.
  ended.then(() => server.close());
  for (const [title, test] of Object.entries(tests)) {
    const { targetId } = await send("Target.createTarget", { url: "about:blank" });
    const { sessionId } = await send("Target.attachToTarget", { targetId, flatten: true });
    const tab = new Tab(origin, (method, params) => send(method, params, sessionId));
    await tab.send("Page.enable");
    await tab.send("Page.addScriptToEvaluateOnNewDocument", { source: `(${holdFrameClock})()` });
    await test(tab).catch((failure) => {
      console.error(`failed: ${title}\n${failure.message}`);
      process.exitCode = 1;
    });

    await send("Target.closeTarget", { targetId });
  }

  send("Browser.close");
  await ended;
  fs.rmSync(profile, { recursive: true, maxRetries: 10 });
}
