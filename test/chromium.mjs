// Serves the built site on the loopback address, and opens it in a headless Chromium.
import { spawn } from "node:child_process";
import { once } from "node:events";
import { mkdtemp, readFile, rm } from "node:fs/promises";
import { createServer } from "node:http";
import { tmpdir } from "node:os";
import { extname, join } from "node:path";

const contentTypes = { ".html": "text/html", ".js": "text/javascript", ".svg": "image/svg+xml" };

async function serve(site) {
  const server = createServer(async (request, response) => {
    const { pathname } = new URL(request.url, "http://127.0.0.1");
    const file = join(site, pathname === "/" ? "index.html" : pathname);
    const body = await readFile(file).catch(() => null);
    const type = contentTypes[extname(file)] ?? "text/plain";
    response.writeHead(body ? 200 : 404, { "content-type": type }).end(body);
  });
  await once(server.listen(0, "127.0.0.1"), "listening");
  return server;
}

// Returns a function that sends one DevTools command down Chromium's pipe, and awaits its result.
function connect(chromium) {
  const [, , , commands, replies] = chromium.stdio;
  const waiting = new Map();
  let lastId = 0;
  let unread = "";
  replies.setEncoding("utf8").on("data", (text) => {
    const messages = (unread + text).split("\0");
    unread = messages.pop();
    for (const { id, result, error } of messages.map((message) => JSON.parse(message))) {
      if (error) waiting.get(id)?.reject(new Error(error.message));
      else waiting.get(id)?.resolve(result);
      waiting.delete(id);
    }
  });
  chromium.on("exit", () => {
    for (const { reject } of waiting.values()) reject(new Error("Chromium has stopped"));
  });
  return (method, params, sessionId) =>
    new Promise((resolve, reject) => {
      waiting.set(++lastId, { resolve, reject });
      commands.write(JSON.stringify({ id: lastId, method, params, sessionId }) + "\0");
    });
}

// Chromium is found, and keeps its sandbox or not, by the same variables as for `stet test`.
export async function startChromium(site) {
  const { CHROME, CHROME_PATH, STET_NO_BROWSER_SANDBOX } = process.env;
  const server = await serve(site);
  const profile = await mkdtemp(join(tmpdir(), "birds-"));
  const flags = ["--headless", "--remote-debugging-pipe", "--disable-background-networking"];
  if (STET_NO_BROWSER_SANDBOX === "1") flags.push("--no-sandbox");
  const chromium = spawn(
    CHROME ?? CHROME_PATH ?? "chromium",
    [...flags, `--user-data-dir=${profile}`, "about:blank"],
    { stdio: ["ignore", "ignore", "ignore", "pipe", "pipe"] },
  );
  const exited = once(chromium, "exit");
  const send = connect(chromium);

  // Opens the site with empty storage. The script `preload` runs before the page's own.
  async function openTab(preload) {
    const { browserContextId } = await send("Target.createBrowserContext");
    const target = await send("Target.createTarget", { url: "about:blank", browserContextId });
    const { sessionId } = await send("Target.attachToTarget", { ...target, flatten: true });
    await send("Page.enable", {}, sessionId);
    await send("Page.addScriptToEvaluateOnNewDocument", { source: preload }, sessionId);
    await send("Page.navigate", { url: `http://127.0.0.1:${server.address().port}/` }, sessionId);

    async function evaluate(expression) {
      const params = { expression, awaitPromise: true, returnByValue: true };
      const { result, exceptionDetails } = await send("Runtime.evaluate", params, sessionId);
      if (exceptionDetails) throw new Error(result.description);
      return result.value;
    }

    return { evaluate, close: () => send("Target.disposeBrowserContext", { browserContextId }) };
  }

  async function stop() {
    server.close();
    chromium.kill();
    await exited;
    await rm(profile, { recursive: true, force: true, maxRetries: 10 });
  }

  return { openTab, stop };
}
