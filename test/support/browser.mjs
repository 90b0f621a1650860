// Opens the built site in Chromium, for the settings that Stet's page tests can't change.
import { spawn } from "node:child_process";
import { once } from "node:events";
import { mkdtemp, readFile, rm } from "node:fs/promises";
import { createServer } from "node:http";
import { tmpdir } from "node:os";
import { extname, join } from "node:path";
import { setTimeout as sleep } from "node:timers/promises";

const types = { ".html": "text/html", ".js": "text/javascript", ".svg": "image/svg+xml" };

// Serves the site while `steps` runs. They get a function that starts Chromium with some flags,
// and each start has the storage that the last one left.
export async function withSite(steps) {
  const profile = await mkdtemp(join(tmpdir(), "pylons-"));
  const server = createServer(async (request, response) => {
    const path = request.url === "/" ? "/index.html" : request.url;
    const body = await readFile(join(process.env.SITE, path)).catch(() => null);
    response.writeHead(body ? 200 : 404, { "content-type": types[extname(path)] ?? "text/plain" });
    response.end(body);
  });
  await once(server.listen(0, "127.0.0.1"), "listening");

  const address = `http://127.0.0.1:${server.address().port}/`;
  try {
    await steps((flags, visit) => withTab(address, profile, flags, visit));
  } finally {
    server.close();
    await rm(profile, { recursive: true, force: true, maxRetries: 10 });
  }
}

async function withTab(address, profile, flags, visit) {
  // Chromium won't start as root with its sandbox on.
  const sandbox = process.getuid?.() === 0 ? ["--no-sandbox"] : [];
  const chromium = spawn(
    process.env.CHROME_PATH ?? "chromium",
    ["--headless", "--remote-debugging-pipe", `--user-data-dir=${profile}`, ...sandbox, ...flags],
    { stdio: ["ignore", "ignore", "ignore", "pipe", "pipe"] },
  );
  const exited = once(chromium, "exit");
  const send = connect(chromium.stdio[3], chromium.stdio[4]);
  try {
    const { targetId } = await send("Target.createTarget", { url: "about:blank" });
    const { sessionId } = await send("Target.attachToTarget", { targetId, flatten: true });
    const tab = new Tab(address, (method, params) => send(method, params, sessionId));
    await tab.send("Page.enable");
    await visit(tab);
  } finally {
    send("Browser.close");
    await exited;
  }
}

// The DevTools protocol is JSON, with a zero byte after each message.
function connect(toChromium, fromChromium) {
  const waiting = new Map();
  let lastId = 0, unread = "";
  fromChromium.setEncoding("utf8").on("data", (chunk) => {
    const messages = (unread + chunk).split("\0");
    unread = messages.pop();
    for (const reply of messages.map((text) => JSON.parse(text))) waiting.get(reply.id)?.(reply);
  });

  return (method, params = {}, sessionId = undefined) => new Promise((resolve, reject) => {
    waiting.set(++lastId, ({ error, result }) => {
      if (error) reject(new Error(`${method}: ${error.message}`));
      else resolve(result);
    });
    toChromium.write(`${JSON.stringify({ id: lastId, method, params, sessionId })}\0`);
  });
}

class Tab {
  constructor(address, send) {
    this.address = address;
    this.send = send;
  }

  // Runs a function in the page. Its arguments and its result go as JSON.
  async run(code, ...values) {
    const expression = `(${code})(...${JSON.stringify(values)})`;
    const { result, exceptionDetails } =
      await this.send("Runtime.evaluate", { expression, awaitPromise: true, returnByValue: true });
    if (exceptionDetails) throw new Error(exceptionDetails.exception?.description);
    return result.value;
  }

  async until(condition, ...values) {
    for (let tries = 0; !(await this.run(condition, ...values)); tries++) {
      if (tries === 600) throw new Error(`This didn't come true in a minute: ${condition}`);
      await sleep(100);
    }
  }

  // Returns once the page's scripts have arrived. The game may take longer to start.
  async open() {
    await this.send("Page.navigate", { url: this.address });
    await this.until(() => location.protocol === "http:" && document.readyState === "complete");
  }

  async openWithSave(text) {
    await this.open();
    await this.run((text) => {
      localStorage.setItem("game", text);
      document.body.replaceChildren();
    }, text);
    await this.open();
    await this.until(() => document.querySelector(".standing"));
  }

  boxes(selector) {
    return this.run((selector) => [...document.querySelectorAll(selector)]
      .map((element) => element.getBoundingClientRect().toJSON()), selector);
  }

  // The pointer stays where it pressed, as a player's does.
  async click(selector) {
    const [{ x, y, width, height }] = await this.boxes(selector);
    const press = { x: x + width / 2, y: y + height / 2, button: "left", clickCount: 1 };
    for (const type of ["mouseMoved", "mousePressed", "mouseReleased"]) {
      await this.send("Input.dispatchMouseEvent", { type, ...press });
    }
    await this.run(() => new Promise((done) => requestAnimationFrame(() => setTimeout(done))));
  }

  text() { return this.run(() => document.body.innerText); }
}
