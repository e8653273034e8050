#!/usr/bin/env node
// Two tabs, one of which has imported more than Chromium will really store.
import assert from "node:assert/strict";
import { withBrowser } from "./browser.mjs";

const row = (_, i) => `T${i},2026-04-07 09:00,opened,high,Business,${"a".repeat(1000)}`;
const tooMuch = ["ticket,time,event,urgency,plan,note", ...Array.from({ length: 6000 }, row)].join("\n");

async function references(tab) {
  const backup = await tab.download("Download a backup (JSON)", "deadline-clock.json");
  return JSON.parse(backup).tickets.map((it) => it.reference);
}

await withBrowser(async (openTab) => {
  const first = await openTab();
  await first.importText(tooMuch);
  assert.match((await first.texts("body"))[0], /couldn't be saved/);
  await first.click("Undo");
  assert.equal((await references(first)).length, 8);

  await first.importText(tooMuch);
  const second = await openTab();
  await second.click("New ticket", "Save");
  await first.click("Undo");
  assert.equal((await references(first)).length, 6008);
  assert.match((await first.texts(".alert"))[0], /another has saved since/);
  for (const tab of [second, await openTab()]) assert.equal((await references(tab)).at(-1), "1049");
});
