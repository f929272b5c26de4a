#!/usr/bin/env node
// Checks that a plan on a survey grid looks and picks as it does near the origin. It takes a picture
// to tell, since an outline that the browser fails to draw is still in the document.
import { openTab, quit } from "./support/chromium.mjs";

const objects = [
  ["Wall 1", "wall", [0, 0, 6, 0, 6, 4]],
  ["Stair 1", "line", [1, 1, 2, 1]],
  ["Column 1", "area", [4, 2, 4.2, 2, 4.2, 2.2, 4, 2.2]],
];

const places = {
  "far to the northeast": { shift: [500_000, 5_400_000], scale: 1 },
  "far to the southwest": { shift: [-500_000, -5_400_000], scale: 1 },
  "far away, in millimeters": { shift: [500_000, 5_400_000], scale: 1000 },
  "reaching from the origin to as far away": { shift: [0, 0], scale: 1e9 },
};

const logAt = ({ shift, scale }) => "time,action,tool,object,shape\n" + objects.map(([name, pen, numbers], row) => {
  const moved = numbers.map((number, i) => ((number + shift[i % 2]) * scale).toFixed(1));
  return `2027-01-04 09:00:${row}0,create,Pen,${name},${pen} ${moved.join(" ")}\n`;
}).join("");

// These three run in the page.
function outlineBoxes() {
  return [...document.querySelectorAll(".figure")].map(figure => figure.getBoundingClientRect().toJSON());
}

// Returns the plan's pixels that are teal, which is the color of work that survived.
async function inkIn(png) {
  const image = await createImageBitmap(new Blob([Uint8Array.from(atob(png), char => char.charCodeAt(0))]));
  const canvas = new OffscreenCanvas(image.width, image.height).getContext("2d");
  canvas.drawImage(image, 0, 0);
  const { data, width } = canvas.getImageData(0, 0, image.width, image.height);
  const sheet = document.querySelector(".sheet").getBoundingClientRect(), ink = [];
  for (let y = Math.ceil(sheet.top); y < sheet.bottom; y++) {
    for (let x = Math.ceil(sheet.left); x < sheet.right; x++) {
      const at = 4 * (y * width + x);
      if (data[at + 1] - data[at] > 12) ink.push([x, y]);
    }
  }

  return ink;
}

async function pickedTitle() {
  await new Promise(requestAnimationFrame);
  return document.querySelector(".details h3")?.textContent;
}

// The click is at `point`, or else on the column's east side.
async function look(place, point) {
  const tab = await openTab();
  await tab.resize(1280);
  await tab.drop(logAt(place));
  const boxes = await tab.run(outlineBoxes);
  if (boxes.length !== objects.length) throw new Error(`the plan has ${boxes.length} outlines`);
  const ink = await tab.run(inkIn, await tab.picture());
  point ??= { x: boxes[2].right, y: boxes[2].top + boxes[2].height / 2 };
  await tab.click(point);
  const picked = await tab.run(pickedTitle);
  await tab.close();
  return { boxes, ink, point, picked };
}

const isIn = (box, [x, y]) => box.left - 1 <= x && x <= box.right + 1 && box.top - 1 <= y && y <= box.bottom + 1;
const strays = (ink, from) =>
  ink.filter(([x, y]) => !from.some(([u, v]) => Math.abs(x - u) <= 1 && Math.abs(y - v) <= 1)).length;

function check(title, found, near) {
  const faults = [
    ...near.boxes.map((box, i) => !found.ink.some(pixel => isIn(box, pixel)) && `${objects[i][0]} isn't drawn`),
    strays(near.ink, found.ink) + strays(found.ink, near.ink) > 0 && "the picture differs by over a pixel",
    found.picked !== "Created Column 1" && "a click on the column doesn't pick it",
  ].filter(Boolean);
  if (faults.length === 0) return;
  console.log(`${title}: ${faults.join(", ")}`);
  process.exitCode = 1;
}

try {
  const near = await look({ shift: [0, 0], scale: 1 });
  check("near the origin", near, near);
  for (const [title, place] of Object.entries(places)) check(title, await look(place, near.point), near);
} finally {
  await quit();
}
