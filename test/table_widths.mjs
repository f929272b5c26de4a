#!/usr/bin/env node
// Checks that both tables and a command's rows show every figure and a whole scrollbar, from 390 to
// 1400 pixels. The page tests can't, since their browser gives a scrollbar no room.
import { openTab, quit } from "./support/chromium.mjs";

// Every tenth width, and the two beside each hundred and beside 768, where the layout may change.
const widths = Array.from({ length: 1011 }, (_, i) => 390 + i)
  .filter(width => width % 10 === 0 || [1, 99].includes(width % 100) || Math.abs(width - 768) <= 1);

// The names are long, and the first tool loses over a thousand hours in one struggle.
const name = number => `${number}_CurtainWallMullionGridSpacingWithFarTooLongAName`;
const largeFigures = "time,action,tool,object\n" + Array.from({ length: 15_120 }, (_, i) => {
  const which = name(i < 15_000 ? 0 : i % 30);
  return `${new Date(i * 299_000).toISOString()},edit,${which},${i < 15_000 ? which : name(i >> 2)}\n`;
}).join("");

// Three commands of thousands of rows, with names as long.
const largeBatches = "time,action,tool,object,batch\n" + Array.from({ length: 36_000 }, (_, i) =>
  `2027-01-04 09:0${Math.floor(i / 12_000)}:00,edit,${name(0)},${name(i % 6000)},${Math.floor(i / 12_000)}\n`
).join("");

// These two run in the page.
async function pickARow() {
  for (const selector of [".struggles .row-link", ".details button.verdict", ".picked-row h4"]) {
    await until(() => document.querySelector(selector));
    document.querySelector(selector).click();
  }
}

async function findFaults() {
  await new Promise(requestAnimationFrame);
  const isInside = (inner, outer) => {
    const [a, b] = [inner.getBoundingClientRect(), outer.getBoundingClientRect()];
    return a.left > b.left - 0.5 && a.right < b.right + 0.5;
  };

  const overflows = element => element.scrollWidth > element.clientWidth;
  return [".tools", ".struggles", ".timeline:has(.rows)"].flatMap(selector => {
    const panel = document.querySelector(selector), box = panel?.querySelector(".findings, .rows");
    if (!panel) return [];
    const figures = [...panel.querySelectorAll("th, tr:has(.row-link) > td, .rows .fate, .picked-row")]
      .filter(cell => cell.clientWidth > 1);
    return [
      figures.length === 0 && "has no figures",
      !isInside(box, panel) && "overhangs its panel",
      (overflows(box) || overflows(document.documentElement)) && "scrolls sideways",
      ...figures.map(cell => overflows(cell) && `cuts off “${cell.textContent}”`),
    ].filter(Boolean).map(fault => `${selector} ${fault}`);
  });
}

try {
  const logs = { "the sample": "", "large figures": largeFigures, "large batches": largeBatches };
  for (const [title, log] of Object.entries(logs)) {
    const tab = await openTab();
    if (log) await tab.drop(log);
    if (log === largeBatches) await tab.run(pickARow);
    for (const width of widths) {
      await tab.resize(width);
      const faults = await tab.run(findFaults);
      if (faults.length === 0) continue;
      console.log(`${title} at ${width}: ${faults.join(", ")}`);
      process.exitCode = 1;
    }

    await tab.close();
  }
} finally {
  await quit();
}
