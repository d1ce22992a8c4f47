// Drives the built site in Chromium, for what a page test can't do: kill the browser, or force its colors.
import { spawn } from "node:child_process";
import { once } from "node:events";
import { mkdtempSync, readFileSync, rmSync } from "node:fs";
import { createServer } from "node:http";
import { tmpdir } from "node:os";
import { extname, join } from "node:path";
import { setTimeout as sleep } from "node:timers/promises";

const types = { ".html": "text/html", ".js": "text/javascript", ".css": "text/css", ".svg": "image/svg+xml" };

const server = createServer((request, response) => {
  const path = new URL(request.url, "http://site").pathname.replace(/\/$/, "/index.html");
  try {
    const body = readFileSync(join(process.env.SITE, path));
    response.writeHead(200, { "content-type": types[extname(path)] ?? "text/plain" }).end(body);
  } catch {
    response.writeHead(404).end();
  }
});
await once(server.listen(0, "127.0.0.1").unref(), "listening");
const site = `http://127.0.0.1:${server.address().port}`;

const profiles = mkdtempSync(join(tmpdir(), "shade-"));
const running = new Set();

process.on("exit", () => {
  for (const child of running) process.kill(-child.pid, "SIGKILL");
  rmSync(profiles, { recursive: true, force: true, maxRetries: 5 });
});
for (const signal of ["SIGINT", "SIGTERM"]) process.on(signal, () => process.exit(1));
setTimeout(() => { throw new Error("The script has hung."); }, 300_000).unref();

// Browsers with the same `profile` share what's on disk. The tab starts blank.
export async function launch(profile) {
  const flags = ["--headless", "--remote-debugging-pipe", "--window-size=1400,1100", `--user-data-dir=${join(profiles, profile)}`];
  if (process.getuid() === 0) flags.push("--no-sandbox");
  const program = process.env.CHROME_PATH ?? process.env.CHROME ?? "chromium";
  const child = spawn(program, [...flags, "about:blank"], { detached: true, stdio: ["ignore", "ignore", "ignore", "pipe", "pipe"] });
  running.add(child);
  const call = connect(child.stdio[3], child.stdio[4]);
  const { targetId } = await call("Target.createTarget", { url: "about:blank" });
  const { sessionId } = await call("Target.attachToTarget", { targetId, flatten: true });
  return new Tab(child, (method, params) => call(method, params, sessionId));
}

// The DevTools protocol, whose messages are JSON with a zero byte after each.
function connect(input, output) {
  const waiting = new Map();
  let unread = "", lastId = 0;
  for (const pipe of [input, output]) pipe.on("error", () => {}); // A killed browser resets them.
  output.setEncoding("utf8").on("data", text => {
    const messages = (unread + text).split("\0");
    unread = messages.pop();
    for (const message of messages.map(it => JSON.parse(it))) waiting.get(message.id)?.(message);
  });
  return (method, params = {}, sessionId) => new Promise((resolve, reject) => {
    waiting.set(++lastId, ({ result, error }) => error ? reject(new Error(`${method}: ${error.message}`)) : resolve(result));
    input.write(JSON.stringify({ id: lastId, method, params, sessionId }) + "\0");
  });
}

class Tab {
  constructor(child, call) { Object.assign(this, { child, call }); }

  // Every one of the browser's processes dies at once, with no chance to save.
  async kill() {
    running.delete(this.child);
    process.kill(-this.child.pid, "SIGKILL");
    await once(this.child, "exit");
  }

  // Calls `code` in the page.
  async run(code, ...args) {
    const expression = `(${code})(...${JSON.stringify(args)})`;
    const { result, exceptionDetails } = await this.call("Runtime.evaluate", { expression, returnByValue: true, awaitPromise: true });
    if (exceptionDetails) throw new Error(`${expression}: ${result.description}`);
    return result.value;
  }

  async open() {
    await this.call("Page.navigate", { url: site });
    while ((await this.texts(".wiring")).length === 0) await sleep(20);
  }

  texts(selector) {
    return this.run(it => [...document.querySelectorAll(it)].map(found => found.innerText ?? found.textContent), selector);
  }

  // Clicks the first match whose text starts with `text`, at these fractions of its width and height.
  async click(selector, text = "", across = 0.5, down = 0.5) {
    const box = await this.run((selector, text) => {
      const found = [...document.querySelectorAll(selector)].find(it => it.textContent.trim().startsWith(text));
      found.scrollIntoView({ block: "nearest" });
      return found.getBoundingClientRect().toJSON();
    }, selector, text);
    const at = { x: box.x + box.width * across, y: box.y + box.height * down, button: "left", clickCount: 1 };
    for (const type of ["mousePressed", "mouseReleased"]) await this.call("Input.dispatchMouseEvent", { type, ...at });
    await this.run(() => new Promise(requestAnimationFrame));
  }

  // A field goes by its quantity's name, such as "max_amps".
  value(field) { return this.run(it => document.querySelector(it).value, input(field)); }

  async enter(field, text) {
    await this.click(input(field));
    await this.run(() => document.activeElement.select());
    await this.call("Input.insertText", { text });
    await this.call("Input.dispatchKeyEvent", { type: "keyDown", key: "Enter", windowsVirtualKeyCode: 13, text: "\r" });
    await this.call("Input.dispatchKeyEvent", { type: "keyUp", key: "Enter", windowsVirtualKeyCode: 13 });
  }
}

const input = field => `[aria-describedby=problem-${field}]`;
