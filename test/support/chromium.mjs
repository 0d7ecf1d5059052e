// Drives Chromium by its DevTools pipe, for the input that a page test can't give.
import { spawn } from "node:child_process";
import { once } from "node:events";
import { mkdtemp, readFile, rm } from "node:fs/promises";
import { createServer } from "node:http";
import { tmpdir } from "node:os";
import { extname, join } from "node:path";
import { setTimeout as sleep } from "node:timers/promises";

const types = { ".html": "text/html", ".js": "text/javascript", ".svg": "image/svg+xml" };

// Serves a built site on the loopback address, for as long as `use` takes.
export async function withSite(folder, use) {
  const server = createServer(async (request, response) => {
    const path = request.url === "/" ? "index.html" : request.url;
    const body = await readFile(join(folder, path)).catch(() => null);
    response.writeHead(body ? 200 : 404, { "content-type": types[extname(path)] ?? "text/plain" });
    response.end(body);
  });

  await once(server.listen(0, "127.0.0.1"), "listening");
  try {
    return await use(`http://127.0.0.1:${server.address().port}/`);
  } finally {
    server.close();
  }
}

// Opens an address in a fresh browser, for as long as `use` takes.
export async function withTab(address, use) {
  const profile = await mkdtemp(join(tmpdir(), "lines-"));
  const flags = ["--headless", "--remote-debugging-pipe", `--user-data-dir=${profile}`];

  // Chromium's own sandbox doesn't start under root.
  if (process.getuid?.() === 0) flags.push("--no-sandbox");
  const chromium = spawn(process.env.CHROME_PATH ?? "chromium", flags, {
    stdio: ["ignore", "ignore", "ignore", "pipe", "pipe"],
  });

  const closed = once(chromium, "close");
  const send = connect(chromium.stdio[3], chromium.stdio[4]);
  try {
    const { targetId } = await send("Target.createTarget", { url: "about:blank" });
    const { sessionId } = await send("Target.attachToTarget", { targetId, flatten: true });
    const tab = new Tab((method, params) => send(method, params, sessionId));
    await tab.resize(1280, 800);
    await tab.send("Page.navigate", { url: address });
    await tab.until(`document.querySelector(".floor")`);
    return await use(tab);
  } finally {
    send("Browser.close");
    await closed;
    await rm(profile, { recursive: true, maxRetries: 5 });
  }
}

// Each message is JSON, and ends with a zero byte.
function connect(input, output) {
  const waiting = new Map();
  let unread = "";
  output.setEncoding("utf8").on("data", (text) => {
    const messages = (unread + text).split("\0");
    unread = messages.pop();
    for (const { id, result, error } of messages.map((message) => JSON.parse(message))) {
      if (error) waiting.get(id)?.reject(new Error(error.message));
      else waiting.get(id)?.resolve(result);
    }
  });

  return (method, params, sessionId) =>
    new Promise((resolve, reject) => {
      const id = waiting.size + 1;
      waiting.set(id, { resolve, reject });
      input.write(`${JSON.stringify({ id, method, params, sessionId })}\0`);
    });
}

class Tab {
  constructor(send) {
    this.send = send;
  }

  resize(width, height) {
    const metrics = { width, height, deviceScaleFactor: 1, mobile: false };
    return this.send("Emulation.setDeviceMetricsOverride", metrics);
  }

  async read(expression) {
    const options = { expression, returnByValue: true, awaitPromise: true };
    const { result, exceptionDetails } = await this.send("Runtime.evaluate", options);
    if (exceptionDetails) throw new Error(result.description);
    return result.value;
  }

  async until(condition) {
    const deadline = Date.now() + 60_000;
    while (!(await this.read(`Boolean(${condition})`))) {
      if (Date.now() > deadline) throw new Error(`This never became true: ${condition}`);
      await sleep(20);
    }
  }

  // Clicks the button or the menu item that has this label.
  async click(label) {
    const control = `[...document.querySelectorAll("button, [role^=menuitem]")].find((it) =>
      (it.ariaLabel ?? it.textContent.trim()) === ${JSON.stringify(label)})`;
    await this.until(control);
    await this.read(`${control}.click()`);
  }

  // Drags the mouse through these places, which are in the floor's units.
  async drag(places, button = "left") {
    const { a, d, e, f } = await this.read(
      `DOMMatrix.fromMatrix(document.querySelector(".floor").getScreenCTM()).toJSON()`,
    );
    const mouse = (type, [x, y]) =>
      this.send("Input.dispatchMouseEvent", { type, x: a * x + e, y: d * y + f, button });

    await mouse("mousePressed", places[0]);
    for (const place of places.slice(1)) await mouse("mouseMoved", place);
    await mouse("mouseReleased", places.at(-1));
  }
}
