// Serves the built page, and opens it in Chromium for the scripts in test/.
import { spawn } from "node:child_process";
import { once } from "node:events";
import { mkdtempSync, readFileSync } from "node:fs";
import { rm } from "node:fs/promises";
import { createServer } from "node:http";
import { tmpdir } from "node:os";
import { basename, extname, join } from "node:path";

const { SITE, CHROME_PATH = "chromium" } = process.env;

const types = { ".html": "text/html", ".js": "text/javascript", ".css": "text/css" };
const server = createServer((request, response) => {
  const file = join(SITE, request.url === "/" ? "index.html" : request.url);
  try {
    response.setHeader("content-type", types[extname(file)] ?? "application/octet-stream");
    response.end(readFileSync(file));
  } catch {
    response.writeHead(404).end();
  }
}).listen(0, "127.0.0.1");
await once(server, "listening");

const profile = mkdtempSync(join(tmpdir(), `${basename(process.argv[1], ".mjs")}-`));
const flags = ["--headless", "--no-sandbox", "--remote-debugging-pipe", `--user-data-dir=${profile}`];
const stdio = ["ignore", "ignore", "ignore", "pipe", "pipe"];
const browser = spawn(CHROME_PATH, flags, { stdio, timeout: 120_000 });
const closed = once(browser, "exit");

// Sends one command of the DevTools protocol, whose messages each end in a zero byte.
const chunks = browser.stdio[4][Symbol.asyncIterator]();
let lastId = 0, unread = "";
async function send(method, params, sessionId) {
  browser.stdio[3].write(JSON.stringify({ id: ++lastId, method, params, sessionId }) + "\0");
  for (;;) {
    const { value: chunk, done } = await chunks.next();
    if (done) throw new Error(`Chromium ended during ${method}`);
    const messages = (unread + chunk).split("\0");
    unread = messages.pop();
    const reply = messages.map(text => JSON.parse(text)).find(message => message.id === lastId);
    if (reply?.error) throw new Error(reply.error.message);
    if (reply) return reply.result;
  }
}

// These two run in the page, where any function that's run can call `until`.
async function until(isDone) {
  while (!isDone()) await new Promise(resolve => setTimeout(resolve, 10));
}

async function dropLog(text) {
  const [began, dataTransfer] = [performance.now(), new DataTransfer()];
  dataTransfer.items.add(new File([text], "log.csv"));
  document.querySelector("main").dispatchEvent(new DragEvent("drop", { dataTransfer, bubbles: true }));
  await until(() => document.querySelector("[aria-label=Log] option").textContent === "log.csv");
  await until(() => document.querySelector(".tools .row-link"));
  return Math.round(performance.now() - began);
}

// Opens the page in a new tab, and waits for it to show its sample.
export async function openTab() {
  const { targetId } = await send("Target.createTarget", { url: "about:blank" });
  const { sessionId } = await send("Target.attachToTarget", { targetId, flatten: true });
  await send("Page.navigate", { url: `http://127.0.0.1:${server.address().port}/` }, sessionId);

  async function run(inPage, argument) {
    const expression = `(until => (${inPage})(${JSON.stringify(argument)}))(${until})`;
    const call = { expression, awaitPromise: true, returnByValue: true };
    const { result, exceptionDetails } = await send("Runtime.evaluate", call, sessionId);
    if (exceptionDetails) throw new Error(result.description);
    return result.value;
  }

  await run(() => until(() => document.querySelector(".tools .row-link")));
  return {
    // Calls a function in the page, and returns its result.
    run,
    // Drops a log on the page, and returns how many milliseconds it took to show.
    drop: text => run(dropLog, text),
    resize(width) {
      const screen = { width, height: 800, deviceScaleFactor: 1, mobile: false };
      return send("Emulation.setDeviceMetricsOverride", screen, sessionId);
    },
    // Presses the mouse at a point of the window.
    async click({ x, y }) {
      for (const type of ["mousePressed", "mouseReleased"]) {
        await send("Input.dispatchMouseEvent", { type, x, y, button: "left", clickCount: 1 }, sessionId);
      }
    },
    // Returns a PNG of the window, in base 64.
    picture: async () => (await send("Page.captureScreenshot", {}, sessionId)).data,
    close: () => send("Target.closeTarget", { targetId }),
  };
}

export async function quit() {
  browser.stdio[3].end();  // Chromium shuts down when its pipe closes.
  await closed;
  server.close();
  await rm(profile, { recursive: true, force: true, maxRetries: 10 });
}
