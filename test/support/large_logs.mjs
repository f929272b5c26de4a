// Writes logs of up to 10 MB, and checks that the built page shows each one rightly and soon enough.
import { isDeepStrictEqual } from "node:util";
import { openTab, quit } from "./chromium.mjs";

export const list = (count, item) => Array.from({ length: count }, (_, i) => item(i));

// A command is a row without its time, or else a list of such rows, which get a batch as their last
// cell. `more` is the rest of the header.
export function logOf(commands, { more = "", minutesApart = 0 } = {}) {
  const lines = commands.flatMap((command, i) => {
    const at = new Date(Date.UTC(2027, 0, 4, 9, i * minutesApart)).toISOString().slice(0, 19);
    return Array.isArray(command) ? command.map(row => `${at},${row},${i}\n`) : `${at},${command}\n`;
  });

  return `time,action,tool,object${more}\n${lines.join("")}`;
}

// Times are judged against how long this takes to open, since machines differ.
const plainLog = {
  name: "a plain log",
  text: logOf(
    ["create,Floor,Slab", ...list(200_000, i => `create,Array,Column ${i + 1}`)],
    { more: ",batch", minutesApart: 1 },
  ),
  figures: {
    plan: "200,001 objects standing, and 0 thrown away", tool: "Array", uses: "200,000", heading: "0 struggles",
  },
};

// Work that grows with the square of a log's size takes many times longer still.
const slowestRatio = 5;

// These two run in the page.
function readFigures() {
  const all = selector => [...document.querySelectorAll(selector)].map(node => node.textContent.trim());
  return {
    plan: all(".caption")[0].split(".")[0],
    tool: all(".tools .row-link")[0],
    uses: all(".tools tr:has(.row-link) > :last-child")[0],
    heading: all(".struggles h2")[0],
    struggle: all(".struggles :is(.outcome, .largest, td strong)"),
  };
}

// Picks three commands and then any struggle, and returns how many milliseconds each took.
async function timePicks() {
  const find = selector => document.querySelector(selector);
  const millis = [];
  async function time(pick, isDone) {
    const began = performance.now();
    pick();
    await until(isDone);
    millis.push(Math.round(performance.now() - began));
  }

  const slider = find("[aria-label='Command number']");
  for (const number of new Set([2, Math.ceil(slider.max / 2), Number(slider.max)])) {
    slider.value = number;
    await time(
      () => slider.dispatchEvent(new Event("input", { bubbles: true })),
      () => find(".facts")?.textContent.startsWith(`${number.toLocaleString("en")} of`),
    );
  }

  if (find(".struggles h2").textContent !== "0 struggles") {
    await until(() => find(".struggles .row-link"));
    await time(() => find(".struggles .row-link").click(), () => find(".spotlit") && find(".details"));
  }

  return millis;
}

// Each log has a name, a text, and the figures to expect, which are any that `readFigures` gives. It
// may take `slowestRatio` times as long to open as the plain log, and as long to pick something in.
export async function checkLargeLogs(logs) {
  try {
    let plainMillis;
    for (const { name, text, figures } of [plainLog, ...logs]) {
      const tab = await openTab();
      const openMillis = await tab.drop(text);
      const found = await tab.run(readFigures);
      const pickMillis = await tab.run(timePicks);
      await tab.close();

      plainMillis ??= openMillis;
      const faults = [
        ...Object.keys(figures).map(key => !isDeepStrictEqual(found[key], figures[key]) && `shows “${found[key]}”`),
        openMillis > plainMillis * slowestRatio && "is slow to open",
        Math.max(...pickMillis) > plainMillis && "is slow to pick in",
      ].filter(Boolean);
      console.log(`${name}: ${text.length} bytes, ${openMillis} ms to open, ${pickMillis.join(", ")} ms to pick`);
      for (const fault of faults) console.log(`  It ${fault}.`);
      if (faults.length > 0) process.exitCode = 1;
    }
  } finally {
    await quit();
  }
}
