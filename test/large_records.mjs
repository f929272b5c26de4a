#!/usr/bin/env node
// Checks logs of nearly 10 MB that have a vast header, or vast cells.
import { checkLargeLogs, list, logOf } from "./support/large_logs.mjs";

await checkLargeLogs([
  {
    name: "millions of columns",
    text: logOf(list(150_000, () => "edit,Move,A"), { more: ",".repeat(5_000_000) }),
    figures: { heading: "1 struggle" },
  },
  {
    name: "a note of a million lines",
    text: logOf(list(3, () => `edit,Text,A,"${"soon,redo\n".repeat(330_000)}"`), { more: ",value" }),
    figures: { heading: "1 struggle" },
  },
]);
