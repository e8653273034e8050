#!/usr/bin/env node
// Reads the strips of long-running clocks off the screen, since a span can be there and not be seen.
import assert from "node:assert/strict";
import { withBrowser } from "./browser.mjs";

// A letter for each pixel: Late, Counted, Paused, Open, or a dot for anything else.
async function seen(tab, css) {
  const letters = (await tab.pixels(css)).map(([red, green, blue]) => {
    if (red > 150 && green < 80) return "L";
    if (red < 40 && green > 100) return "C";
    if (red > 230 && green > 180 && blue < 170) return "P";
    return red < 220 && green > 230 ? "O" : ".";
  });
  return letters.join("");
}

async function setPresent(tab, time) {
  await tab.click("Set the present");
  await tab.type("Replay open tickets up to", time);
  await tab.click("Save");
}

// The sample's #1047 and #1048 are its last two rows.
const listedStrip = (row, clock) => `tbody tr:nth-child(${row}) .track:nth-of-type(${clock}) .strip`;

// The ticket is never answered, and is on hold for the second quarter of its time. Its First reply
// has 1,000 hours, which is 175 days, and its Resolution has two days.
async function checkTicketOpenFor(tab, days) {
  const after = (days) => new Date(Date.UTC(2028, 5, 5 + days, 12)).toISOString().slice(0, 16);
  await tab.resize(1440, 1000);
  await tab.importText(`ticket,time,event,urgency,plan
    7,${after(0)},opened,normal,Business
    7,${after(Math.round(days / 4))},hold_began,,
    7,${after(Math.round(days / 2))},hold_ended,,`);
  await setPresent(tab, after(days));

  // Leaves out the dots that a weekend, the end of a span or a deadline's mark can account for.
  async function expect(css, pattern, where) {
    // While First reply's deadline is still ahead, the last 16% of the axis leads up to it.
    const whole = await seen(tab, css);
    const letters = days < 175 ? whole.slice(0, 0.84 * whole.length) : whole;
    const slack = Math.ceil((3 * letters.length) / days) + 3;
    const stretches = letters.replace(new RegExp(`\\.{${slack + 1},}`, "g"), "_").replaceAll(".", "");
    assert.match(stretches, pattern, `After ${days} days, ${where} ${css} is ${letters}`);
    if (pattern.source.includes("P")) {
      const paused = letters.lastIndexOf("P") - letters.indexOf("P");
      assert.ok(paused > letters.length / 6, `After ${days} days, ${where} the pause is ${letters}`);
    }
  }

  const reply = days < 175 ? /^C+$/ : /^C+L+$/;
  const resolution = /^C*L+P+L+$/;
  for (const width of [1440, 390]) {
    await tab.resize(width, 1000);
    await tab.click("All tickets (9)");
    await expect(listedStrip(1, 1), reply, `at ${width} pixels, the list's`);
    await expect(listedStrip(1, 2), resolution, `at ${width} pixels, the list's`);
    await tab.click("#7");
    for (const scale of days < 175 ? ["squeezed"] : ["squeezed", "true to scale"]) {
      const where = `at ${width} pixels and ${scale}, the chart's`;
      await expect(".clock .strip", reply, where);
      await expect(".clock:nth-last-child(2) .strip", resolution, where);
      await expect(".lane.office .track", /^O+$/, where);
      await tab.click("True to scale");
    }
  }
}

await withBrowser(async (openTab) => {
  const tab = await openTab();
  await setPresent(tab, "2027-01-08T12:00");
  await tab.click("All tickets (8)");
  assert.equal((await tab.texts("tbody tr:nth-child(8) .tally.danger"))[0], "1565h 40m of 8h");
  assert.match(await seen(tab, listedStrip(8, 1)), /^.{0,3}L+\.?$/);
  assert.match(await seen(tab, listedStrip(7, 2)), /^.{0,3}P+\.{0,4}$/);

  // A week is about 8 pixels.
  await setPresent(tab, "2028-06-01T12:00");
  await tab.click("#1048 How do I change my logo?");
  assert.doesNotMatch(await seen(tab, ".clock .strip"), /[^L]{6}/);
  assert.doesNotMatch(await seen(tab, ".lane.office .track"), /[^O]{6}/);

  await tab.click("Edit First reply");
  await tab.type("Target of clause 3", "1000h");
  for (const days of [21, 60, 120, 180, 365, 728]) await checkTicketOpenFor(tab, days);
});
