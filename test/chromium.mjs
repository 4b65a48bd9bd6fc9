// Serves the built site, and drives Chromium through its debugging pipe.
import { spawn } from "node:child_process";
import { once } from "node:events";
import { existsSync } from "node:fs";
import { mkdtemp, readFile, rm } from "node:fs/promises";
import { createServer } from "node:http";
import { tmpdir } from "node:os";
import { delimiter, extname, join } from "node:path";

const contentTypes = { ".html": "text/html", ".js": "text/javascript", ".css": "text/css", ".svg": "image/svg+xml" };

async function serve(folder) {
  const server = createServer(async (request, response) => {
    const path = request.url.split("?")[0].replace(/\/$/, "/index.html");
    const body = await readFile(join(folder, join("/", path))).catch(() => undefined);
    const type = contentTypes[extname(path)] ?? "application/octet-stream";
    response.writeHead(body ? 200 : 404, { "content-type": type }).end(body);
  });
  await once(server.listen(0, "127.0.0.1"), "listening");
  return server;
}

function findChromium() {
  const names = ["chromium", "chromium-browser", "google-chrome"];
  const onPath = process.env.PATH.split(delimiter).flatMap((at) => names.map((n) => join(at, n)));
  const found = process.env.CHROME_PATH ?? onPath.find(existsSync);
  if (!found) throw new Error("Chromium isn't on PATH, and CHROME_PATH isn't set.");
  return found;
}

// Returns a function that sends a command, and waits for its result.
function connect(child) {
  const waiting = new Map();
  let lastId = 0;
  let unread = "";
  child.stdio[4].setEncoding("utf8").on("data", (chunk) => {
    const messages = (unread + chunk).split("\0");
    unread = messages.pop();
    for (const reply of messages.map((text) => JSON.parse(text))) waiting.get(reply.id)?.(reply);
  });
  child.on("exit", () => {
    for (const answer of waiting.values()) answer({ error: { message: "Chromium has exited" } });
  });

  return async (method, params = {}, sessionId = undefined) => {
    const id = ++lastId;
    child.stdio[3].write(JSON.stringify({ id, method, params, sessionId }) + "\0");
    const reply = await new Promise((answer) => waiting.set(id, answer));
    if (reply.error) throw new Error(`${method}: ${reply.error.message}`);
    return reply.result;
  };
}

function start(profile) {
  // Its own sandbox doesn't work for root, and it loads nothing but this site.
  const flags = ["--headless", "--no-sandbox", "--disable-gpu", "--remote-debugging-pipe"];
  // It leads a process group of its own, so that all of its processes can be killed at once.
  const child = spawn(findChromium(), [...flags, `--user-data-dir=${profile}`], {
    stdio: ["ignore", "ignore", "ignore", "pipe", "pipe"],
    detached: true,
  });
  return { child, exited: once(child, "exit"), send: connect(child) };
}

// Each tab runs `preamble` before the page's own script.
export async function launch(site, preamble = "") {
  const server = await serve(site);
  const origin = `http://127.0.0.1:${server.address().port}`;
  const profile = await mkdtemp(join(tmpdir(), "soprano-"));
  let { child, exited, send } = start(profile);

  async function openTab(browserContextId, address) {
    const blank = { url: "about:blank", browserContextId, newWindow: true };
    const { targetId } = await send("Target.createTarget", blank);
    const { sessionId } = await send("Target.attachToTarget", { targetId, flatten: true });
    await send("Page.enable", {}, sessionId);
    await send("Page.addScriptToEvaluateOnNewDocument", { source: preamble }, sessionId);
    await send("Page.navigate", { url: origin + address }, sessionId);
    return async function evaluate(expression) {
      const request = { expression, awaitPromise: true, returnByValue: true };
      const { result, exceptionDetails } = await send("Runtime.evaluate", request, sessionId);
      if (exceptionDetails) throw new Error(exceptionDetails.exception.description);
      return result.value;
    };
  }

  return {
    // Gives `use` a way to open tabs, which share a storage that starts empty.
    async asNewPlayer(use) {
      const { browserContextId } = await send("Target.createBrowserContext");
      try {
        await use((address) => openTab(browserContextId, address));
      } finally {
        await send("Target.disposeBrowserContext", { browserContextId });
      }
    },

    // This tab's storage is on disk, unlike a new player's.
    open: (address) => openTab(undefined, address),

    async killAndRestart() {
      process.kill(-child.pid, "SIGKILL");
      await exited;
      ({ child, exited, send } = start(profile));
    },

    async close() {
      child.kill();
      await exited;
      server.close();
      await rm(profile, { recursive: true, force: true, maxRetries: 10 });
    },
  };
}
