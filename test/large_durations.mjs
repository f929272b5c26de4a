#!/usr/bin/env node
// Checks logs of nearly 10 MB that have many durations, or very long ones.
import { checkLargeLogs, list, logOf } from "./support/large_logs.mjs";

const movesLasting = durations => logOf(
  ["create,Floor,Slab", ...durations.map(duration => `edit,Move,Desk,${duration}`)],
  { more: ",duration", minutesApart: 1 },
);
const oneDesk = { plan: "2 objects standing, and 0 thrown away", tool: "Move", heading: "1 struggle" };

await checkLargeLogs([
  {
    name: "a duration on every row",
    text: movesLasting(list(240_001, () => "1.5")),
    figures: { ...oneDesk, uses: "240,001", struggle: ["kept try 240,001 of 240,001", "100 h"] },
  },
  {
    name: "durations of millions of digits",
    text: movesLasting(["9".repeat(4_900_000), `2.${"9".repeat(4_900_000)}`, "1"]),
    figures: { ...oneDesk, uses: "3", struggle: ["kept try 3 of 3", "1 min 3 s"] },
  },
]);
