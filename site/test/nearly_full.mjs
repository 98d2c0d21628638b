#!/usr/bin/env node
// A browser that's nearly full stores some things and not others. A page test's is only ever full.
import assert from "node:assert/strict";
import { test } from "node:test";
import { Browser } from "./browser.mjs";

const won = {
  hearts: { best: { "The job": 2 } },
  endings: { found: [["The job", { earlier: "first", later: "second" }]] },
};

function refuse(tab, slot) {
  return tab.run((slot) => {
    const store = window.store ??= Storage.prototype.setItem;
    Storage.prototype.setItem = function (key, text) {
      if (key.endsWith(`/${slot}`)) throw new DOMException("", "QuotaExceededError");
      store.call(this, key, text);
    };
  }, slot);
}

// Flies a letter, and dismisses any notice. Returns whether the page said that a save had failed.
async function flyALetter(tab) {
  await tab.press("The cake");
  await tab.press("Fly it");
  await tab.flyToTheReply();
  const said = await tab.run(() => [...document.querySelectorAll("[role=alert]")].map((it) => it.textContent).join());
  if (said.includes("Dismiss")) await tab.press("Dismiss");
  return said.includes("couldn't be saved");
}

for (const [slot, value] of Object.entries(won)) {
  test(`each letter that's saved without the ${slot} says so, until they're saved too`, async (t) => {
    const tab = await new Browser(t).openGame(480, 300);

    // The page knows what's been won, and the storage doesn't.
    const key = `stet-account/:unsent/${slot}`;
    await tab.run((key, value) => localStorage.setItem(key, JSON.stringify(value)), key, value);
    await tab.reload();
    assert.match(await tab.winnings(), /The job, 2 of 3|1 of 4 endings/);
    await tab.run((key) => localStorage.removeItem(key), key);

    await refuse(tab, slot);
    assert.deepEqual([await flyALetter(tab), await flyALetter(tab)], [true, true]);
    await refuse(tab, "nothing");
    assert.equal(await flyALetter(tab), false);
    const before = await tab.winnings();
    await tab.reload();
    assert.equal(await tab.winnings(), before);
    assert.match(before, /The job, 2 of 3|1 of 4 endings/);
  });
}
