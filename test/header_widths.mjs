#!/usr/bin/env node
// Checks that nothing in a panel's header covers anything else or leaves the panel, from 390 to 1700
// pixels, whatever is picked. A picked name has to show how it begins, and its × has to take a click.
import { openTab, quit } from "./support/chromium.mjs";

// Every tenth width, and the one before each hundred, where the layout may change.
const widths = Array.from({ length: 1311 }, (_, i) => 390 + i)
  .filter(width => width % 10 === 0 || width % 100 === 99);

// Each is a tool, which tries three times to make an object of the same name.
const names = ["A", "Curtain wall", "Exterior Brick 350mm ".repeat(4).trim(), "W".repeat(80), "壁".repeat(500)];
const log = "time,action,tool,object\n" + names.flatMap(name => [1, 2, 3].map(number =>
  `2027-01-04 09:00:00,create,${name},${name} ${number}\n2027-01-04 09:00:00,undo\n`
)).join("");

// These two run in the page.
async function pick(number) {
  document.querySelectorAll(".row-link")[number].click();
  await new Promise(requestAnimationFrame);
}

async function findFaults(width) {
  while (innerWidth !== width) await new Promise(requestAnimationFrame);
  document.querySelector(".timeline").scrollIntoView({ behavior: "instant" });
  const boxOf = element => element.getBoundingClientRect();
  const overlap = (a, b) => a.left < b.right && b.left < a.right && a.top < b.bottom && b.top < a.bottom;
  const isInside = (a, b) => a.left >= b.left && a.right <= b.right && a.top >= b.top && a.bottom <= b.bottom;
  const nameOf = element => `“${element.textContent.slice(0, 20)}”`;

  const faults = [...document.querySelectorAll(".panel > header")].flatMap(header => {
    const parts = [...header.querySelectorAll("h2, p, label, button")];
    return parts.flatMap((part, i) => [
      !isInside(boxOf(part), boxOf(header)) && `${nameOf(part)} leaves its panel`,
      ...parts.slice(i + 1).map(other => overlap(boxOf(part), boxOf(other)) && `${nameOf(part)} covers ${nameOf(other)}`),
    ]);
  });

  const button = document.querySelector(".spotlit button"), cross = boxOf(button.querySelector("svg"));
  const hit = document.elementFromPoint(cross.left + cross.width / 2, cross.top + cross.height / 2);
  const name = new Range();
  name.selectNode(document.createNodeIterator(button, NodeFilter.SHOW_TEXT).nextNode());
  return [
    ...faults,
    (cross.width < 10 || !isInside(cross, boxOf(button)) || !button.contains(hit)) && "the × is out of reach",
    button.scrollWidth > button.clientWidth && "the name spills out of its button",
    cross.left - boxOf(button).left < Math.min(boxOf(name).width, 80) && "the name has no room",
  ].filter(Boolean);
}

try {
  const tab = await openTab(), count = 2 * names.length;
  await tab.drop(log);
  await tab.run(count => until(() => document.querySelectorAll(".row-link").length === count), count);

  // The struggles come first, since picking a tool hides those of the others.
  for (let number = count - 1; number >= 0; number--) {
    await tab.run(pick, number);
    for (const width of widths) {
      await tab.resize(width);
      const faults = await tab.run(findFaults, width);
      if (faults.length === 0) continue;
      console.log(`pick ${number} at ${width}: ${faults.join(", ")}`);
      process.exitCode = 1;
    }
  }
} finally {
  await quit();
}
