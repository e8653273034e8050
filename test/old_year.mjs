#!/usr/bin/env node
// An old year's 8,000 tickets, none of them solved, so 16,000 clocks have each run for two years.
import assert from "node:assert/strict";
import { withBrowser } from "./browser.mjs";

const rows = ["ticket,time,event,urgency,plan"];
for (let i = 0; i < 8000; i++) {
  const date = new Date(Date.UTC(2023, 0, 1 + Math.floor((i * 365) / 8000))).toISOString().slice(0, 10);
  rows.push(
    `T${i},${date} 10:00,opened,normal,Business`,
    `T${i},${date} 10:50,agent_replied,,`,
    `T${i},${date} 11:40,customer_wrote,,`,
  );
}

async function promptly(what, steps) {
  const start = Date.now();
  await steps();
  const seconds = (Date.now() - start) / 1000;
  console.log(`${what}: ${seconds.toFixed(1)} s`);
  assert.ok(seconds < 30, `${what} should take under half a minute.`);
}

await withBrowser(async (openTab) => {
  const tab = await openTab();
  async function expectScores(resolution) {
    assert.deepEqual(await tab.texts(".scores .muted"), [
      "8006 kept · 1 missed · 1 still open",
      "3 kept · 8000 missed · 0 still open",
      resolution,
    ]);
  }

  await promptly("The import", () => tab.importText(rows.join("\n")));
  await expectScores("3 kept · 8003 missed · 1 still open");
  await promptly("A reload", async () => {
    await tab.load();
    await tab.click("All tickets (8008)");
  });
  await expectScores("3 kept · 8003 missed · 1 still open");

  // The longest target has the most days to cross before it's missed. #1044 then keeps it.
  await tab.click("Edit Resolution");
  await promptly("A change of target", () => tab.type("Target of clause 3", "1000h"));
  await expectScores("4 kept · 8002 missed · 1 still open");
  await promptly("Its Undo", () => tab.click("Undo"));
  await expectScores("3 kept · 8003 missed · 1 still open");

  await promptly("The verdicts' download", async () => {
    const verdicts = await tab.download("Download the verdicts (CSV)", "verdicts.csv");
    assert.match(verdicts, /^T0,Resolution,1,Missed,2023-01-01 10:00,2023-01-04 09:00,251100,16h /m);
  });

  await promptly("T0's chart and ledger", async () => {
    await tab.click("#T0");
    await tab.run(() => document.querySelector(".cards [role=tab]:last-of-type").click());
    await tab.click("Replay");
    assert.deepEqual(await tab.texts(".sides dd"), ["17568h", "4185h"]);
    assert.deepEqual(await tab.texts(".shares li"), ["Counted 16h", "Counted late 4169h", "Closed 13383h"]);
  });
});
