#!/usr/bin/env node
// Reads the strips of long-running clocks off the screen, since a span can be there and not be seen.
import assert from "node:assert/strict";
import { withBrowser } from "./browser.mjs";

// A letter for each pixel: Late, Counted, Paused, Open, or a dot for anything else.
async function seen(tab, css) {
  const letters = (await tab.pixels(css)).map(([red, green, blue]) => {
    if (red > 150 && green < 80) return "L";
    if (red < 40 && green > 100) return "C";
    if (red > 230 && green > 180 && blue < 170) return "P";
    return red < 220 && green > 230 ? "O" : ".";
  });
  return letters.join("");
}

async function setPresent(tab, time) {
  await tab.click("Set the present");
  await tab.type("Replay open tickets up to", time);
  await tab.click("Save");
}

// The sample's #1047 and #1048 are its last two rows.
const listedStrip = (row, clock) => `tbody tr:nth-child(${row}) .track:nth-of-type(${clock}) .strip`;

await withBrowser(async (openTab) => {
  const tab = await openTab();
  await setPresent(tab, "2027-01-08T12:00");
  await tab.click("All tickets (8)");
  assert.equal((await tab.texts("tbody tr:nth-child(8) .tally.danger"))[0], "1565h 40m of 8h");
  assert.match(await seen(tab, listedStrip(8, 1)), /^.{0,3}L+\.?$/);
  assert.match(await seen(tab, listedStrip(7, 2)), /^.{0,3}P+\.{0,4}$/);

  // A week is about 8 pixels.
  await setPresent(tab, "2028-06-01T12:00");
  await tab.click("#1048 How do I change my logo?");
  assert.doesNotMatch(await seen(tab, ".clock .strip"), /[^L]{6}/);
  assert.doesNotMatch(await seen(tab, ".lane.office .track"), /[^O]{6}/);
});
