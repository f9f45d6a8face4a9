// Opens the built site in Chromium, for what Stet's page tests can't set up or see.
import { spawn, spawnSync } from "node:child_process";
import { existsSync, mkdtempSync, readFileSync, rmSync } from "node:fs";
import { createServer } from "node:http";
import { tmpdir } from "node:os";
import { extname, join } from "node:path";

const types = { ".html": "text/html", ".js": "text/javascript", ".css": "text/css" };

async function serve(folder) {
  const server = createServer((request, response) => {
    const file = join(folder, request.url === "/" ? "index.html" : request.url);
    if (!existsSync(file)) return response.writeHead(404).end();
    response.writeHead(200, { "content-type": types[extname(file)] ?? "text/plain" });
    response.end(readFileSync(file));
  });
  await new Promise(done => server.listen(0, "127.0.0.1", done));
  return server;
}

function findChromium() {
  const names = [process.env.CHROME, process.env.CHROME_PATH, "chromium", "google-chrome"];
  const found = names.find(name => name && spawnSync(name, ["--version"]).status === 0);
  if (!found) throw new Error("Chromium isn't on PATH, or named by CHROME_PATH");
  return found;
}

// The DevTools protocol, over a pipe on which each message ends with a zero byte.
function connect(browser) {
  const waiting = new Map();
  let unread = "";
  browser.stdio[4].setEncoding("utf8").on("data", text => {
    const messages = (unread + text).split("\0");
    unread = messages.pop();
    for (const message of messages.map(it => JSON.parse(it))) waiting.get(message.id)?.(message);
  });
  return (method, params, sessionId) => new Promise((resolve, reject) => {
    const id = waiting.size + 1;
    waiting.set(id, ({ error, result }) => error ? reject(new Error(error.message)) : resolve(result));
    browser.stdio[3].write(JSON.stringify({ id, method, params, sessionId }) + "\0");
  });
}

// Gives `use` a tab of 1280 by 800 in a new browser, where these media features hold.
export async function withTab(media, use) {
  const server = await serve(process.env.SITE);
  const profile = mkdtempSync(join(tmpdir(), "block-of-dice-"));
  const flags = ["--headless", "--no-sandbox", "--remote-debugging-pipe", `--user-data-dir=${profile}`];
  const stdio = ["ignore", "ignore", "ignore", "pipe", "pipe"];
  const browser = spawn(findChromium(), flags, { stdio, timeout: 300_000 });
  const closed = new Promise(done => browser.on("close", done));
  const send = connect(browser);

  async function drive() {
    const { targetId } = await send("Target.createTarget", { url: "about:blank" });
    const { sessionId } = await send("Target.attachToTarget", { targetId, flatten: true });
    const tab = new Tab((method, params) => send(method, params, sessionId));
    const features = Object.entries(media).map(([name, value]) => ({ name, value }));
    await tab.send("Emulation.setEmulatedMedia", { features });
    await tab.resize(1280, 800);
    await tab.send("Page.navigate", { url: `http://127.0.0.1:${server.address().port}/` });
    while (!await tab.run(() => !!document.querySelector("button")).catch(() => false)) {
      await new Promise(done => setTimeout(done, 50));
    }
    await use(tab);
  }

  try {
    await Promise.race([drive(), closed.then(() => { throw new Error("Chromium stopped"); })]);
  } finally {
    browser.kill();
    await closed;
    server.close();
    rmSync(profile, { recursive: true, force: true, maxRetries: 10 });
  }
}

class Tab {
  constructor(send) { this.send = send; }

  // Calls a function in the page.
  async run(code, ...args) {
    const expression = `(${code})(...${JSON.stringify(args)})`;
    const answer = await this.send("Runtime.evaluate", { expression, awaitPromise: true, returnByValue: true });
    if (answer.exceptionDetails) throw new Error(`${expression}: ${answer.result.description}`);
    return answer.result.value;
  }

  resize(width, height) {
    const metrics = { width, height, deviceScaleFactor: 1, mobile: false };
    return this.send("Emulation.setDeviceMetricsOverride", metrics);
  }

  // Waits until what has changed is drawn, and has stopped moving.
  settle() {
    return this.run(async () => {
      for (let frame = 0; frame < 2; frame++) await new Promise(requestAnimationFrame);
      await Promise.allSettled(document.getAnimations().map(it => it.finished));
    });
  }

  async click(...selectors) {
    for (const selector of selectors) {
      await this.run(it => document.querySelector(it).click(), selector);
      await this.settle();
    }
  }

  async press(...keys) {
    for (const key of keys) {
      // The browser goes by a key's code when it closes a dialog.
      const event = { key, windowsVirtualKeyCode: key === "Escape" ? 27 : key.toUpperCase().charCodeAt(0) };
      for (const type of ["keyDown", "keyUp"]) await this.send("Input.dispatchKeyEvent", { type, ...event });
      await this.settle();
    }
  }

  // For each box on the screen, its pixels' relative luminances, as WCAG defines them.
  async luminances(boxes) {
    await this.settle();
    const { data } = await this.send("Page.captureScreenshot");
    return this.run(async (png, boxes) => {
      const picture = await createImageBitmap(new Blob([Uint8Array.from(atob(png), it => it.charCodeAt(0))]));
      const pen = new OffscreenCanvas(picture.width, picture.height).getContext("2d");
      pen.drawImage(picture, 0, 0);
      const linear = byte => byte <= 10 ? byte / 3294.6 : ((byte / 255 + 0.055) / 1.055) ** 2.4;
      return boxes.map(({ x, y, width, height }) => {
        const bytes = pen.getImageData(...[x, y, width, height].map(Math.round)).data;
        return Array.from({ length: bytes.length / 4 }, (_, at) =>
          0.2126 * linear(bytes[4 * at]) + 0.7152 * linear(bytes[4 * at + 1]) + 0.0722 * linear(bytes[4 * at + 2]));
      });
    }, data, boxes);
  }
}
