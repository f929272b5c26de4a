#!/usr/bin/env node
// Drops a log of nearly 10 MB on the built page. All its walls are drawn three times within one half
// hour, so every run is open at once.
import { spawn } from "node:child_process";
import { once } from "node:events";
import { mkdtempSync, readFileSync } from "node:fs";
import { rm } from "node:fs/promises";
import { createServer } from "node:http";
import { tmpdir } from "node:os";
import { extname, join } from "node:path";

const walls = 54_000;
const { SITE, CHROME_PATH = "chromium" } = process.env;

// This runs in the page.
async function dropLog(walls) {
  const heading = () => document.querySelector(".struggles h2")?.textContent;
  const pause = () => new Promise(resolve => setTimeout(resolve, 50));
  const at = "2027-01-04 09:00:00";
  let text = "time,action,tool,object\n";
  for (let draft = 0; draft < 3; draft++) {
    if (draft > 0) text += `${at},undo\n`.repeat(walls);
    for (let i = 1; i <= walls; i++) text += `${at},create,Wall,Wall ${draft * walls + i}\n`;
  }

  while (!heading()) await pause();
  const [before, began, dataTransfer] = [heading(), performance.now(), new DataTransfer()];
  dataTransfer.items.add(new File([text], "walls.csv"));
  document.querySelector("main").dispatchEvent(new DragEvent("drop", { dataTransfer, bubbles: true }));
  while (heading() === before) await pause();
  return { bytes: text.length, heading: heading(), millis: Math.round(performance.now() - began) };
}

const types = { ".html": "text/html", ".js": "text/javascript", ".css": "text/css" };
const server = createServer((request, response) => {
  const file = join(SITE, request.url === "/" ? "index.html" : request.url);
  try {
    response.setHeader("content-type", types[extname(file)] ?? "application/octet-stream");
    response.end(readFileSync(file));
  } catch {
    response.writeHead(404).end();
  }
}).listen(0, "127.0.0.1");
await once(server, "listening");

const profile = mkdtempSync(join(tmpdir(), "largest-log-"));
const flags = ["--headless", "--no-sandbox", "--remote-debugging-pipe", `--user-data-dir=${profile}`];
const stdio = ["ignore", "ignore", "ignore", "pipe", "pipe"];
const browser = spawn(CHROME_PATH, flags, { stdio, timeout: 120_000 });
const closed = once(browser, "exit");

// Sends one command of the DevTools protocol, whose messages each end in a zero byte.
const chunks = browser.stdio[4][Symbol.asyncIterator]();
let lastId = 0, unread = "";
async function send(method, params, sessionId) {
  browser.stdio[3].write(JSON.stringify({ id: ++lastId, method, params, sessionId }) + "\0");
  for (;;) {
    const { value: chunk, done } = await chunks.next();
    if (done) throw new Error(`Chromium ended during ${method}`);
    const messages = (unread + chunk).split("\0");
    unread = messages.pop();
    const reply = messages.map(text => JSON.parse(text)).find(message => message.id === lastId);
    if (reply?.error) throw new Error(reply.error.message);
    if (reply) return reply.result;
  }
}

try {
  const { targetId } = await send("Target.createTarget", { url: "about:blank" });
  const { sessionId } = await send("Target.attachToTarget", { targetId, flatten: true });
  await send("Page.navigate", { url: `http://127.0.0.1:${server.address().port}/` }, sessionId);
  const call = { expression: `(${dropLog})(${walls})`, awaitPromise: true, returnByValue: true };
  const { value } = (await send("Runtime.evaluate", call, sessionId)).result;
  console.log(value);
  if (value?.heading !== "54,000 struggles") process.exitCode = 1;
} finally {
  browser.stdio[3].end();  // Chromium shuts down when its pipe closes.
  await closed;
  server.close();
  await rm(profile, { recursive: true, force: true, maxRetries: 10 });
}
