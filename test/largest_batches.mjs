#!/usr/bin/env node
// Drops logs of up to 10 MB with large commands or with durations on the built page, reads its figures,
// and picks some commands. None may take much longer to open than the first log, which has neither.
import { openTab, quit } from "./support/chromium.mjs";

// Going through a large command at each of its undos and redos takes many times longer still.
const slowestRatio = 5;

// Each command is a list of rows, and the commands follow a minute apart.
const clock = minute => new Date(Date.UTC(2027, 0, 4, 9, minute)).toISOString().slice(0, 19);
const logOf = (commands, column = "batch") => `time,action,tool,object,${column}\n` + [["create,Floor,Slab"], ...commands]
  .flatMap((rows, i) => rows.map(row => `${clock(i)},${row}${rows.length > 1 ? `,${i}` : ""}\n`)).join("");
const list = (count, item) => Array.from({ length: count }, (_, i) => item(i));
const columns = (count, from = 1) => list(count, i => `create,Array,Column ${from + i}`);
const singly = rows => rows.map(row => [row]);
const [undo, redo] = [["undo"], ["redo"]];

const logs = [
  {
    name: "no batches",
    commands: singly(columns(200_000)),
    figures: ["200,001 objects standing, and 0 thrown away", "Array", "200,000", "0 struggles"],
  },
  {
    name: "150 arrays of 1,000 columns, all undone but the last",
    commands: list(150, i => [columns(1000, i * 1000 + 1), undo]).flat().slice(0, -1),
    figures: [
      "1,001 objects standing, and 149,000 thrown away", "Array", "150", "1 struggle",
      "kept try 150 of 150", "largest had 1,000 actions", "2 h 29 min",
    ],
  },
  {
    name: "one command",
    commands: [columns(200_000)],
    figures: ["200,001 objects standing, and 0 thrown away", "Array", "1", "0 struggles"],
  },
  {
    name: "an array that's undone and redone between other tries",
    commands: [columns(100_000), ...list(40_000, () => [undo, redo, ["create,Wall,W"], undo]).flat()],
    figures: [
      "100,001 objects standing, and 40,000 thrown away", "Wall", "40,000", "1 struggle",
      "kept none of 40,000", "666 h 40 min",
    ],
  },
  {
    name: "a deletion of many tries, which is undone and redone over and over",
    commands: [
      ...singly(columns(60_000)),
      list(60_000, i => `delete,Delete,Column ${i + 1}`),
      ...list(70_000, () => [undo, redo]).flat(),
      ["create,Wall,W"],
    ],
    figures: ["2 objects standing, and 60,000 thrown away", "Array", "60,000", "0 struggles"],
  },
  {
    name: "a duration on every row",
    column: "duration",
    commands: list(240_001, () => ["edit,Move,Desk,1.5"]),
    figures: [
      "2 objects standing, and 0 thrown away", "Move", "240,001", "1 struggle",
      "kept try 240,001 of 240,001", "100 h",
    ],
  },
  {
    name: "durations of millions of digits",
    column: "duration",
    commands: singly(["9".repeat(4_900_000), `2.${"9".repeat(4_900_000)}`, "1"].map(it => `edit,Move,Desk,${it}`)),
    figures: ["2 objects standing, and 0 thrown away", "Move", "3", "1 struggle", "kept try 3 of 3", "1 min 3 s"],
  },
];

// This runs in the page.
async function dropLog(text) {
  const all = selector => [...document.querySelectorAll(selector)].map(node => node.textContent.trim());
  const until = async isDone => {
    do await new Promise(resolve => setTimeout(resolve, 10)); while (!isDone());
  };

  await until(() => all(".caption").length > 0);
  const [began, dataTransfer] = [performance.now(), new DataTransfer()];
  dataTransfer.items.add(new File([text], "log.csv"));
  document.querySelector("main").dispatchEvent(new DragEvent("drop", { dataTransfer, bubbles: true }));
  await until(() => all("[aria-label=Log] option")[0] === "log.csv" && all(".tools .row-link").length > 0);
  const openMillis = Math.round(performance.now() - began);
  const figures = [
    all(".caption")[0].split(".")[0],
    all(".tools .row-link")[0],
    all(".tools tr:has(.row-link) > :last-child")[0],
    ...all(".struggles :is(h2, .outcome, .largest, td strong)"),
  ];

  const slider = document.querySelector("[aria-label='Command number']");
  const pickMillis = [];
  for (const number of new Set([2, Math.ceil(slider.max / 2), Number(slider.max)])) {
    const picked = performance.now();
    slider.value = number;
    slider.dispatchEvent(new Event("input", { bubbles: true }));
    await until(() => all(".facts")[0]?.startsWith(`${number.toLocaleString("en")} of`));
    pickMillis.push(Math.round(performance.now() - picked));
  }

  return { figures, openMillis, pickMillis };
}

try {
  let usualMillis;
  for (const { name, column, commands, figures } of logs) {
    const text = logOf(commands, column);
    console.log(`${name}: ${text.length} bytes`);
    const tab = await openTab();
    const found = await tab.run(dropLog, text);
    await tab.close();
    console.log(found);
    usualMillis ??= found.openMillis;
    const isSlow = found.openMillis > usualMillis * slowestRatio || Math.max(...found.pickMillis) > usualMillis;
    if (found.figures.join("|") !== figures.join("|") || isSlow) process.exitCode = 1;
  }
} finally {
  await quit();
}
