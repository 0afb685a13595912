#!/usr/bin/env node
// Opens the built site once in Chromium, and then again after a restart, with its server stalled
// and with it gone. The page tests can't do this, since they have no real service worker.
import assert from "node:assert/strict";
import { spawn } from "node:child_process";
import { once } from "node:events";
import { mkdtempSync, readFileSync, rmSync, statSync } from "node:fs";
import { createServer } from "node:http";
import { tmpdir } from "node:os";
import { extname, join } from "node:path";
import { setTimeout as sleep } from "node:timers/promises";

const patienceMs = 60_000;
const headings = {
  "/order": "The order for the next truck",
  "/count": "Count the shelves",
  "/diary": "The diary",
  "/studio": "The studio",
  "/supplies/1": "Titanium white",
  "/": "What runs out first",
};

// Nothing may be cached, so only the service worker can have kept the page.
let isStalled = false;
const server = createServer((request, response) => {
  if (isStalled) return;
  const asked = join(process.env.SITE, new URL(request.url, "http://site").pathname);
  const isFile = statSync(asked, { throwIfNoEntry: false })?.isFile();
  const file = isFile ? asked : join(process.env.SITE, "index.html");
  const type = { ".html": "text/html", ".js": "text/javascript", ".css": "text/css" }[extname(file)];
  response.writeHead(200, { "content-type": type ?? "text/plain", "cache-control": "no-store" });
  response.end(readFileSync(file));
});

function stopServer() {
  server.close();
  server.closeAllConnections();
}

await once(server.listen(0, "127.0.0.1"), "listening");
const origin = `http://127.0.0.1:${server.address().port}`;
const profile = mkdtempSync(join(tmpdir(), "paint-shelf-"));

// Starts Chromium on the one profile, and hands `use` a tab.
async function withTab(use) {
  const flags = ["--headless", "--remote-debugging-pipe", "--disable-background-networking"];

  // Chromium won't start as root with its sandbox on.
  if (process.getuid() === 0) flags.push("--no-sandbox");
  const browser = spawn(process.env.CHROME_PATH ?? "chromium", [...flags, `--user-data-dir=${profile}`], {
    stdio: ["ignore", "ignore", "ignore", "pipe", "pipe"],
    timeout: 5 * patienceMs,
  });
  const exited = once(browser, "exit");

  const waiting = [];
  let unread = "";
  browser.stdio[4].setEncoding("utf8").on("data", (text) => {
    const messages = (unread + text).split("\0");
    unread = messages.pop();
    for (const message of messages.map((it) => JSON.parse(it))) waiting[message.id]?.(message.result);
  });

  function send(method, params, sessionId) {
    const id = waiting.length;
    browser.stdio[3].write(JSON.stringify({ id, method, params, sessionId }) + "\0");
    const late = sleep(patienceMs, null, { ref: false }).then(() => assert.fail(`${method} hung`));
    return Promise.race([new Promise((resolve) => waiting.push(resolve)), late]);
  }

  try {
    const { targetId } = await send("Target.createTarget", { url: "about:blank" });
    const { sessionId } = await send("Target.attachToTarget", { targetId, flatten: true });
    const run = async (expression) =>
      (await send("Runtime.evaluate", { expression, awaitPromise: true }, sessionId))?.result.value;

    async function until(expression) {
      const deadline = Date.now() + patienceMs;
      while (!(await run(expression))) {
        assert.ok(Date.now() < deadline, `this never came true: ${expression}`);
        await sleep(50);
      }
    }

    async function open(address) {
      const { errorText } = await send("Page.navigate", { url: origin + address }, sessionId);
      assert.equal(errorText, undefined, `${address} didn't open: ${errorText}`);
      await until(`[...document.querySelectorAll("h1, h2")].some(it => it.innerText == "${headings[address]}")`);
    }

    await use({ open, run, until });
  } finally {
    await send("Browser.close");
    await exited;
  }
}

const button = (label) => `[...document.querySelectorAll("button")].find(it => it.innerText == "${label}")`;
const nothingToOrder = `document.body.innerText.includes("Nothing more to order")`;

try {
  // The first visit sees only the outlook, so the other screens have to have been fetched unasked.
  await withTab(async (tab) => {
    await tab.open("/");
    await tab.until(`navigator.serviceWorker.getRegistration().then(it => it?.active?.state == "activated")`);
  });

  isStalled = true;
  await withTab((tab) => tab.open("/count"));

  stopServer();
  await withTab(async (tab) => {
    for (const address of Object.keys(headings)) await tab.open(address);
    await tab.open("/order");
    await tab.until(button("Mark as ordered") + " != null");
    await tab.run(button("Mark as ordered") + ".click()");
    await tab.until(nothingToOrder);
  });

  await withTab(async (tab) => {
    await tab.open("/order");
    await tab.until(nothingToOrder);
  });
} finally {
  stopServer();
  rmSync(profile, { recursive: true, force: true, maxRetries: 10 });
}
