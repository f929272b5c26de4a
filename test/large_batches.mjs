#!/usr/bin/env node
// Checks logs of up to 10 MB that have large commands. Going through such a command at each of its
// undos and redos would be too slow.
import { checkLargeLogs, list, logOf } from "./support/large_logs.mjs";

const afterSlab = commands => logOf(["create,Floor,Slab", ...commands], { more: ",batch", minutesApart: 1 });
const columns = (count, from = 1) => list(count, i => `create,Array,Column ${from + i}`);

await checkLargeLogs([
  {
    name: "150 arrays of 1,000 columns, all undone but the last",
    text: afterSlab(list(150, i => [columns(1000, i * 1000 + 1), "undo"]).flat().slice(0, -1)),
    figures: {
      plan: "1,001 objects standing, and 149,000 thrown away", tool: "Array", uses: "150", heading: "1 struggle",
      struggle: ["kept try 150 of 150", "largest had 1,000 actions", "2 h 29 min"],
    },
  },
  {
    name: "one command",
    text: afterSlab([columns(200_000)]),
    figures: { plan: "200,001 objects standing, and 0 thrown away", tool: "Array", uses: "1", heading: "0 struggles" },
  },
  {
    name: "an array that's undone and redone between other tries",
    text: afterSlab([columns(100_000), ...list(40_000, () => ["undo", "redo", "create,Wall,W", "undo"]).flat()]),
    figures: {
      plan: "100,001 objects standing, and 40,000 thrown away", tool: "Wall", uses: "40,000", heading: "1 struggle",
      struggle: ["kept none of 40,000", "666 h 40 min"],
    },
  },
  {
    name: "a deletion of many tries, which is undone and redone over and over",
    text: afterSlab([
      ...columns(60_000),
      list(60_000, i => `delete,Delete,Column ${i + 1}`),
      ...list(70_000, () => ["undo", "redo"]).flat(),
      "create,Wall,W",
    ]),
    figures: { plan: "2 objects standing, and 60,000 thrown away", tool: "Array", uses: "60,000", heading: "0 struggles" },
  },
]);
