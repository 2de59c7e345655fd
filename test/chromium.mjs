// Opens the built site in Chromium, for a script that needs more of it than a page test has.
import { spawn } from "node:child_process";
import { once } from "node:events";
import { mkdtempSync, readFile, rmSync } from "node:fs";
import { createServer } from "node:http";
import { tmpdir } from "node:os";
import { join } from "node:path";
import { setTimeout as sleep } from "node:timers/promises";

// Only a canvas that's on a GPU can be lost, so one is emulated.
const flags = [
  "--headless", "--no-sandbox", "--remote-debugging-pipe", "--window-size=800,600",
  "--enable-gpu", "--ignore-gpu-blocklist", "--use-angle=swiftshader",
];

export async function becomesTrue(condition) {
  const deadline = Date.now() + 30_000;
  while (!(await condition())) {
    if (Date.now() > deadline) return false;
    await sleep(100);
  }

  return true;
}

// Runs `setUp` in the page before its own scripts, and then gives the page to `use`.
export async function withPage(setUp, use) {
  const server = createServer((request, response) => {
    const path = request.url === "/" ? "index.html" : request.url;
    response.setHeader("content-type", path.endsWith(".js") ? "text/javascript" : "text/html");
    readFile(join(process.env.SITE, path), (error, body) => {
      response.writeHead(error ? 404 : 200).end(body);
    });
  });

  await once(server.listen(0, "127.0.0.1"), "listening");
  const profile = mkdtempSync(join(tmpdir(), "archerfish-"));
  const browser = spawn(
    process.env.CHROME_PATH ?? "chromium",
    [...flags, `--user-data-dir=${profile}`],
    { stdio: ["ignore", "ignore", "ignore", "pipe", "pipe"], timeout: 300_000 },
  );

  const closed = once(browser, "exit");
  const toBrowser = connect(browser, closed);
  try {
    const { targetId } = await toBrowser("Target.createTarget", { url: "about:blank" });
    const { sessionId } = await toBrowser("Target.attachToTarget", { targetId, flatten: true });
    const toPage = (method, params) => toBrowser(method, params, sessionId);
    await toPage("Page.enable");
    await toPage("Page.addScriptToEvaluateOnNewDocument", { source: `(${setUp})()` });

    // Nothing moves by itself then, so two pictures of one scene are alike.
    const features = [{ name: "prefers-reduced-motion", value: "reduce" }];
    await toPage("Emulation.setEmulatedMedia", { features });
    await toPage("Page.navigate", { url: `http://127.0.0.1:${server.address().port}/` });

    const run = async (code, ...values) => {
      const expression = `(${code})(...${JSON.stringify(values)})`;
      const options = { expression, awaitPromise: true, returnByValue: true };
      const { result, exceptionDetails } = await toPage("Runtime.evaluate", options);
      if (exceptionDetails) throw new Error(result.description);
      return result.value;
    };

    await use({ run, restartGpu: () => toBrowser("Browser.crashGpuProcess") });
  } finally {
    await toBrowser("Browser.close").catch(() => {});
    await closed;
    server.close();
    rmSync(profile, { recursive: true, force: true, maxRetries: 10 });
  }
}

// DevTools' messages are JSON, and each ends with a zero byte.
function connect(browser, closed) {
  const waiting = [];
  let unread = "";
  browser.stdio[4].setEncoding("utf8").on("data", data => {
    const messages = (unread + data).split("\0");
    unread = messages.pop();
    for (const message of messages.map(text => JSON.parse(text))) waiting[message.id]?.(message);
  });

  return (method, params, sessionId) => new Promise((resolve, reject) => {
    const id = waiting.length;
    waiting.push(({ error, result }) => error ? reject(new Error(error.message)) : resolve(result));
    closed.then(() => reject(new Error("Chromium has closed")));
    browser.stdio[3].write(`${JSON.stringify({ id, method, params, sessionId })}\0`);
  });
}
