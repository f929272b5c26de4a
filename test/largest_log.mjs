#!/usr/bin/env node
// Drops logs of nearly 10 MB on the built page, and picks a struggle in each. Each log is large in
// a different way, and none may take much longer than the first.
import { spawn } from "node:child_process";
import { once } from "node:events";
import { mkdtempSync, readFileSync } from "node:fs";
import { rm } from "node:fs/promises";
import { createServer } from "node:http";
import { tmpdir } from "node:os";
import { extname, join } from "node:path";

const { SITE, CHROME_PATH = "chromium" } = process.env;

// Work that grows with the square of any of these sizes takes many times longer still.
const slowestRatio = 10;

const at = "2027-01-04 09:00:00";
const header = "time,action,tool,object";
const rows = (count, row) => Array.from({ length: count }, (_, i) => `${at},${row(i)}\n`).join("");
const walls = draft => rows(54_000, i => `create,Wall,Wall ${draft * 54_000 + i + 1}`);

// Repeats a list such as "Wall 1, delete Wall 1, undo", in which a bare name is a creation.
const rowFor = word => word === "undo" ? word : word.replace(/^(delete )?/, (_, is) => is ? "delete,D," : "create,C,");
const script = (count, list) => Array.from({ length: count }, (_, i) => list(i)).join(", ")
  .split(", ").map(word => `${at},${rowFor(word)}\n`).join("");
const oneStruggle = script(3, () => "Roof");

const logs = [
  {
    name: "every wall drawn three times, with all the runs open at once",
    text: `${header}\n${[0, 1, 2].map(walls).join(rows(54_000, () => "undo"))}`,
    heading: "54,000 struggles",
  },
  {
    name: "millions of columns",
    text: `${header}${",".repeat(5_000_000)}\n${rows(150_000, () => "edit,Move,A")}`,
    heading: "1 struggle",
  },
  {
    name: "one struggle, with a new tool for each try",
    text: `${header},property\n${rows(1500, i => `create,Wall,Wall ${i}`)}${rows(270_000, i => `edit,${i},A,x`)}`,
    heading: "1 struggle",
  },
  {
    name: "a note of a million lines",
    text: `${header},value\n${rows(3, () => `edit,Text,A,"${"soon,redo\n".repeat(330_000)}"`)}`,
    heading: "1 struggle",
  },
  {
    name: "one struggle, with a new name for each try",
    text: `${header}\n${script(155_000, i => `S${i}, undo`)}`,
    heading: "1 struggle",
  },
  {
    name: "runs that are all passed over, and whose latest attempts have one name",
    text: `${header}\n${oneStruggle}${script(60_000, i => `S${i}, delete S${i}, S, undo, undo`)}`,
    heading: "1 struggle",
  },
  {
    name: "runs that all share a try, which keeps coming and going",
    text: `${header}\n${oneStruggle}${script(100_000, i => `S, undo, S${i}`)}`,
    heading: "1 struggle",
  },
];

// This runs in the page.
async function dropLog(text) {
  const heading = () => document.querySelector(".struggles h2")?.textContent;
  const pause = () => new Promise(resolve => setTimeout(resolve, 50));
  while (!heading()) await pause();
  const [before, began, dataTransfer] = [heading(), performance.now(), new DataTransfer()];
  dataTransfer.items.add(new File([text], "log.csv"));
  document.querySelector("main").dispatchEvent(new DragEvent("drop", { dataTransfer, bubbles: true }));
  while (heading() === before || !document.querySelector(".struggles .row-link")) await pause();
  document.querySelector(".struggles .row-link").click();
  while (!document.querySelector(".details")) await pause();
  return { heading: heading(), millis: Math.round(performance.now() - began) };
}

const types = { ".html": "text/html", ".js": "text/javascript", ".css": "text/css" };
const server = createServer((request, response) => {
  const file = join(SITE, request.url === "/" ? "index.html" : request.url);
  try {
    response.setHeader("content-type", types[extname(file)] ?? "application/octet-stream");
    response.end(readFileSync(file));
  } catch {
    response.writeHead(404).end();
  }
}).listen(0, "127.0.0.1");
await once(server, "listening");

const profile = mkdtempSync(join(tmpdir(), "largest-log-"));
const flags = ["--headless", "--no-sandbox", "--remote-debugging-pipe", `--user-data-dir=${profile}`];
const stdio = ["ignore", "ignore", "ignore", "pipe", "pipe"];
const browser = spawn(CHROME_PATH, flags, { stdio, timeout: 120_000 });
const closed = once(browser, "exit");

// Sends one command of the DevTools protocol, whose messages each end in a zero byte.
const chunks = browser.stdio[4][Symbol.asyncIterator]();
let lastId = 0, unread = "";
async function send(method, params, sessionId) {
  browser.stdio[3].write(JSON.stringify({ id: ++lastId, method, params, sessionId }) + "\0");
  for (;;) {
    const { value: chunk, done } = await chunks.next();
    if (done) throw new Error(`Chromium ended during ${method}`);
    const messages = (unread + chunk).split("\0");
    unread = messages.pop();
    const reply = messages.map(text => JSON.parse(text)).find(message => message.id === lastId);
    if (reply?.error) throw new Error(reply.error.message);
    if (reply) return reply.result;
  }
}

async function open(text) {
  const { targetId } = await send("Target.createTarget", { url: "about:blank" });
  const { sessionId } = await send("Target.attachToTarget", { targetId, flatten: true });
  await send("Page.navigate", { url: `http://127.0.0.1:${server.address().port}/` }, sessionId);
  const expression = `(${dropLog})(${JSON.stringify(text)})`;
  const call = { expression, awaitPromise: true, returnByValue: true };
  const { value } = (await send("Runtime.evaluate", call, sessionId)).result;
  await send("Target.closeTarget", { targetId });
  return value;
}

try {
  let mostMillis;
  for (const { name, text, heading } of logs) {
    console.log(`${name}: ${text.length} bytes`);
    const found = await open(text);
    console.log(found);
    mostMillis ??= found.millis * slowestRatio;
    if (found.heading !== heading || found.millis > mostMillis) process.exitCode = 1;
  }
} finally {
  browser.stdio[3].end();  // Chromium shuts down when its pipe closes.
  await closed;
  server.close();
  await rm(profile, { recursive: true, force: true, maxRetries: 10 });
}
