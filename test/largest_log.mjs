#!/usr/bin/env node
// Drops logs of nearly 10 MB on the built page, and picks a struggle in each. Each log is large in
// a different way, and none may take much longer than the first.
import { openTab, quit } from "./support/chromium.mjs";

// Work that grows with the square of any of these sizes takes many times longer still.
const slowestRatio = 10;

const at = "2027-01-04 09:00:00";
const header = "time,action,tool,object";
const rows = (count, row) => Array.from({ length: count }, (_, i) => `${at},${row(i)}\n`).join("");
const walls = draft => rows(54_000, i => `create,Wall,Wall ${draft * 54_000 + i + 1}`);

// Repeats a list such as "Wall 1, delete Wall 1, undo", in which a bare name is a creation.
const rowFor = word =>
  word === "undo" ? word : word.startsWith("delete ") ? word.replace(" ", ",D,") : `create,C,${word}`;
const script = (count, list) => Array.from({ length: count }, (_, i) => list(i)).join(", ")
  .split(", ").map(word => `${at},${rowFor(word)}\n`).join("");
const oneStruggle = script(3, () => "Roof");

const logs = [
  {
    name: "every wall drawn three times, with all the runs open at once",
    text: `${header}\n${[0, 1, 2].map(walls).join(rows(54_000, () => "undo"))}`,
    heading: "54,000 struggles",
  },
  {
    name: "millions of columns",
    text: `${header}${",".repeat(5_000_000)}\n${rows(150_000, () => "edit,Move,A")}`,
    heading: "1 struggle",
  },
  {
    name: "one struggle, with a new tool for each try",
    text: `${header},property\n${rows(1500, i => `create,Wall,Wall ${i}`)}${rows(270_000, i => `edit,${i},A,x`)}`,
    heading: "1 struggle",
  },
  {
    name: "a note of a million lines",
    text: `${header},value\n${rows(3, () => `edit,Text,A,"${"soon,redo\n".repeat(330_000)}"`)}`,
    heading: "1 struggle",
  },
  {
    name: "one struggle, with a new name for each try",
    text: `${header}\n${script(155_000, i => `S${i}, undo`)}`,
    heading: "1 struggle",
  },
  {
    name: "runs that are all passed over, and whose latest attempts have one name",
    text: `${header}\n${oneStruggle}${script(60_000, i => `S${i}, delete S${i}, S, undo, undo`)}`,
    heading: "1 struggle",
  },
  {
    name: "runs that all share a try, which keeps coming and going",
    text: `${header}\n${oneStruggle}${script(100_000, i => `S, undo, S${i}`)}`,
    heading: "1 struggle",
  },
];

// This runs in the page.
async function dropLog(text) {
  const heading = () => document.querySelector(".struggles h2")?.textContent;
  const pause = () => new Promise(resolve => setTimeout(resolve, 50));
  while (!heading()) await pause();
  const [before, began, dataTransfer] = [heading(), performance.now(), new DataTransfer()];
  dataTransfer.items.add(new File([text], "log.csv"));
  document.querySelector("main").dispatchEvent(new DragEvent("drop", { dataTransfer, bubbles: true }));
  while (heading() === before || !document.querySelector(".struggles .row-link")) await pause();
  document.querySelector(".struggles .row-link").click();
  while (!document.querySelector(".details")) await pause();
  return { heading: heading(), millis: Math.round(performance.now() - began) };
}

try {
  let mostMillis;
  for (const { name, text, heading } of logs) {
    console.log(`${name}: ${text.length} bytes`);
    const tab = await openTab();
    const found = await tab.run(dropLog, text);
    await tab.close();
    console.log(found);
    mostMillis ??= found.millis * slowestRatio;
    if (found.heading !== heading || found.millis > mostMillis) process.exitCode = 1;
  }
} finally {
  await quit();
}
