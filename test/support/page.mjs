// Opens the built site in Chromium, for what a page test can't do: force a theme's colors, and read
// the pixels outside the canvas. It needs only node, and drives the browser through a pipe.
import { spawn, spawnSync } from "node:child_process";
import { once } from "node:events";
import { mkdtempSync, readFileSync, rmSync } from "node:fs";
import { readFile } from "node:fs/promises";
import { createServer } from "node:http";
import { tmpdir } from "node:os";
import { extname, join } from "node:path";
import { Picture } from "./picture.mjs";

const types = { ".html": "text/html", ".js": "text/javascript", ".css": "text/css", ".svg": "image/svg+xml" };
const edition = Number(readFileSync("site/src/rules/diary.stet", "utf8").match(/current_edition = (\d+)/)[1]);

// Runs `use` on a page, and then closes the browser and the server.
export async function withPage(use) {
  const server = await serve(process.env.SITE);
  const profile = mkdtempSync(join(tmpdir(), "dragon-"));
  const browser = spawn(
    findChromium(),
    ["--headless", "--remote-debugging-pipe", `--user-data-dir=${profile}`]
      .concat(process.env.STET_NO_BROWSER_SANDBOX === "1" ? ["--no-sandbox"] : []),
    { stdio: ["ignore", "ignore", "ignore", "pipe", "pipe"], timeout: 300_000 },
  );
  const closed = once(browser, "close");
  const send = connect(browser);
  try {
    const { targetId } = await send("Target.createTarget", { url: "about:blank" });
    const { sessionId } = await send("Target.attachToTarget", { targetId, flatten: true });
    await use(new Page((method, params) => send(method, params, sessionId), server.address().port));
  } finally {
    send("Browser.close").catch(() => {});
    await closed;
    server.close();
    rmSync(profile, { recursive: true, force: true, maxRetries: 5 });
  }
}

class Page {
  constructor(send, port) {
    this.send = send;
    this.address = `http://127.0.0.1:${port}`;
  }

  // Runs a function in the page. Its arguments and result have to be JSON.
  async run(fn, ...args) {
    const expression = `(${fn})(...${JSON.stringify(args)})`;
    const reply = await this.send("Runtime.evaluate", { expression, awaitPromise: true, returnByValue: true });
    if (reply.exceptionDetails) throw new Error(reply.exceptionDetails.exception.description);
    return reply.result.value;
  }

  async resize(width, height) {
    await this.send("Emulation.setDeviceMetricsOverride", { width, height, deviceScaleFactor: 1, mobile: false });
  }

  // A theme is "dark" or "light", which are high contrast, or "ordinary". The dragon keeps still.
  async setTheme(theme) {
    const features = [
      { name: "forced-colors", value: theme === "ordinary" ? "none" : "active" },
      { name: "prefers-color-scheme", value: theme === "dark" ? "dark" : "light" },
      { name: "prefers-reduced-motion", value: "reduce" },
    ];
    await this.send("Emulation.setEmulatedMedia", { features });
  }

  // Opens an afternoon in which the head has voted for these letters in turn, without a word.
  async openAfter(letters, town = 1) {
    const moves = [...letters].flatMap((letter) => [{ vote: [letter === "A" ? "left" : "right", "silence"] }, "go_on"]);
    await this.openSave(JSON.stringify({ town, moves, edition }));
  }

  async openSave(save) {
    await this.send("Page.navigate", { url: `${this.address}/icon.svg` });
    await this.run((text) => localStorage.setItem("afternoon", text), save);
    await this.send("Page.navigate", { url: this.address });
    await this.run(async () => {
      while (!document.querySelector("main")) await new Promise(requestAnimationFrame);
    });
    await this.settle();
  }

  async click(selector) {
    await this.run((target) => document.querySelector(target).click(), selector);
    await this.settle();
  }

  // Lets the page finish what it's doing and draw, and skips any animation that has an end.
  async settle() {
    await this.run(async () => {
      for (let frame = 0; frame < 2; frame++) await new Promise(requestAnimationFrame);
      while (document.querySelector(".vote[aria-busy=true]")) await new Promise(requestAnimationFrame);
      for (const animation of document.getAnimations()) {
        if (animation.effect.getTiming().iterations < Infinity) animation.finish();
      }
    });
  }

  // Gives the text of each match, and the boxes that it takes up, which are one to a line.
  async find(selector) {
    return this.run((target) => [...document.querySelectorAll(target)].map((element) => ({
      text: element.textContent,
      boxes: [...element.getClientRects()].map((box) => box.toJSON()),
    })), selector);
  }

  async look() {
    const { data } = await this.send("Page.captureScreenshot", { optimizeForSpeed: true });
    return new Picture(Buffer.from(data, "base64"));
  }
}

async function serve(folder) {
  const server = createServer(async (request, response) => {
    const { pathname } = new URL(request.url, "http://127.0.0.1");
    const file = join(folder, pathname === "/" ? "index.html" : pathname);
    const body = await readFile(file).catch(() => null);
    response.writeHead(body ? 200 : 404, { "content-type": types[extname(file)] ?? "text/plain" }).end(body);
  });
  await once(server.listen(0, "127.0.0.1"), "listening");
  return server;
}

function findChromium() {
  const names = [process.env.CHROME_PATH, process.env.CHROME, "chromium", "chromium-browser", "google-chrome"];
  const found = names.find((name) => name && spawnSync(name, ["--version"]).status === 0);
  if (!found) throw new Error("Chromium isn't on the PATH, or at CHROME_PATH.");
  return found;
}

// Gives a function that sends a DevTools command, and waits for its result.
function connect(browser) {
  const waiting = new Map();
  let sent = 0, unread = "";
  browser.stdio[4].setEncoding("utf8").on("data", (text) => {
    const messages = (unread + text).split("\0");
    unread = messages.pop();
    for (const { id, result, error } of messages.map((message) => JSON.parse(message))) {
      if (error) waiting.get(id)?.reject(new Error(error.message));
      else waiting.get(id)?.resolve(result);
      waiting.delete(id);
    }
  });
  browser.on("close", () => waiting.forEach(({ reject }) => reject(new Error("Chromium has closed."))));
  return (method, params = {}, sessionId) =>
    new Promise((resolve, reject) => {
      waiting.set(++sent, { resolve, reject });
      browser.stdio[3].write(`${JSON.stringify({ id: sent, method, params, sessionId })}\0`);
    });
}
