#!/usr/bin/env node
// Checks logs of nearly 10 MB whose struggles are hard to find, each in a different way.
import { checkLargeLogs, list, logOf } from "./support/large_logs.mjs";

const walls = draft => list(54_000, i => `create,Wall,Wall ${draft * 54_000 + i + 1}`);
const undos = list(54_000, () => "undo");
const [create, remove] = [name => `create,C,${name}`, name => `delete,D,${name}`];
const roofs = list(3, () => create("Roof"));
const oneStruggle = { heading: "1 struggle" };

await checkLargeLogs([
  {
    name: "every wall drawn three times, with all the runs open at once",
    text: logOf([walls(0), undos, walls(1), undos, walls(2)].flat()),
    figures: { heading: "54,000 struggles" },
  },
  {
    name: "one struggle, with a new tool for each try",
    text: logOf(
      [...list(1500, i => `create,Wall,Wall ${i}`), ...list(270_000, i => `edit,${i},A,x`)],
      { more: ",property" },
    ),
    figures: oneStruggle,
  },
  {
    name: "one struggle, with a new name for each try",
    text: logOf(list(155_000, i => [create(`S${i}`), "undo"]).flat()),
    figures: oneStruggle,
  },
  {
    name: "runs that are all passed over, and whose latest attempts have one name",
    text: logOf([roofs, ...list(60_000, i => [create(`S${i}`), remove(`S${i}`), create("S"), "undo", "undo"])].flat()),
    figures: oneStruggle,
  },
  {
    name: "runs that all share a try, which keeps coming and going",
    text: logOf([roofs, ...list(100_000, i => [create("S"), "undo", create(`S${i}`)])].flat()),
    figures: oneStruggle,
  },
]);
