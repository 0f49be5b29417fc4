// Opens the built site in Chromium, for what a page test only fakes, such as a file on a disk.
import { spawn } from "node:child_process";
import { once } from "node:events";
import fs from "node:fs";
import http from "node:http";
import os from "node:os";
import path from "node:path";
import { setTimeout as sleep } from "node:timers/promises";
import { isDeepStrictEqual } from "node:util";

const contentTypes = { ".html": "text/html", ".js": "text/javascript", ".svg": "image/svg+xml" };

function serve(request, response) {
  const file = path.join(process.env.SITE, request.url === "/" ? "index.html" : request.url);
  if (!fs.existsSync(file)) return response.writeHead(404).end();
  response.writeHead(200, { "content-type": contentTypes[path.extname(file)] ?? "text/plain" });
  response.end(fs.readFileSync(file));
}

// Returns a function that sends a command of the DevTools protocol, and waits for its result.
function connect(browser) {
  const waiting = new Map();
  let lastId = 0;
  let unread = "";
  browser.stdio[4].setEncoding("utf8").on("data", (chunk) => {
    const messages = (unread + chunk).split("\0");
    unread = messages.pop();
    for (const message of messages.map((it) => JSON.parse(it))) waiting.get(message.id)?.(message);
  });

  return async (method, params = {}, sessionId) => {
    const id = ++lastId;
    browser.stdio[3].write(`${JSON.stringify({ id, method, params, sessionId })}\0`);
    const { error, result } = await new Promise((resolve) => waiting.set(id, resolve));
    if (error) throw new Error(`${method}: ${error.message}`);
    return result;
  };
}

class Tab {
  constructor(send, url) {
    this.send = send;
    this.url = url;
  }

  // Runs a function in the page, and returns its result.
  async run(work, ...args) {
    const expression = `(${work})(...${JSON.stringify(args)})`;
    const options = { expression, awaitPromise: true, returnByValue: true };
    const { result, exceptionDetails } = await this.send("Runtime.evaluate", options);
    if (exceptionDetails) throw new Error(result.description);
    return result.value;
  }

  // Waits until a function in the page returns `wanted`, and fails if it never does.
  async expect(what, wanted, work, ...args) {
    let found;
    for (const deadline = Date.now() + 20_000; Date.now() < deadline; await sleep(50)) {
      found = await this.run(work, ...args).catch((error) => error.message);
      if (isDeepStrictEqual(found, wanted)) return;
    }
    throw new Error(`${what}: found ${JSON.stringify(found)}, not ${JSON.stringify(wanted)}`);
  }

  // Presses Enter on the first button whose label or text begins with `name`, once it's enabled.
  async press(name, within = "body") {
    const focus = (name, within) => {
      const button = [...document.querySelectorAll(`${within} button:enabled`)].find(
        (it) => it.checkVisibility() && (it.ariaLabel ?? it.textContent).startsWith(name),
      );
      button?.focus();
      return button === document.activeElement;
    };
    await this.expect(`a button "${name}"`, true, focus, name, within);
    for (const type of ["keyDown", "keyUp"]) {
      await this.send("Input.dispatchKeyEvent", { type, key: "Enter", text: "\r" });
    }
  }

  async load() {
    await this.run(() => document.body.replaceChildren());
    await this.send("Page.navigate", { url: this.url });
    await this.expect("the page has loaded", true, () => document.querySelector(".stage") !== null);
  }
}

// Gives `steps` a tab with the page in it, and an empty folder.
export async function withPage(steps) {
  const folder = fs.mkdtempSync(path.join(os.tmpdir(), "frames-"));
  const server = http.createServer(serve).listen(0, "127.0.0.1");
  await once(server, "listening");
  const url = `http://127.0.0.1:${server.address().port}/`;
  const flags = ["--headless", "--remote-debugging-pipe", `--user-data-dir=${folder}/profile`];

  // Chromium's own sandbox can't start as root.
  if (process.getuid() === 0) flags.push("--no-sandbox");
  const browser = spawn(process.env.CHROME_PATH ?? "chromium", flags, {
    stdio: ["ignore", "ignore", "ignore", "pipe", "pipe"],
  });
  const ended = once(browser, "exit");
  const send = connect(browser);
  try {
    const { targetId } = await send("Target.createTarget", { url: "about:blank" });
    const { sessionId } = await send("Target.attachToTarget", { targetId, flatten: true });
    const tab = new Tab((method, params) => send(method, params, sessionId), url);
    const screen = { width: 1440, height: 900, deviceScaleFactor: 1, mobile: false };
    await tab.send("Emulation.setDeviceMetricsOverride", screen);
    await tab.load();
    await steps(tab, folder);
  } finally {
    // If it's killed, its helpers go on writing to the folder.
    send("Browser.close");
    await ended;
    server.close();
    await fs.promises.rm(folder, { recursive: true, maxRetries: 10 });
  }
}
