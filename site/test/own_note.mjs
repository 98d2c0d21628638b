#!/usr/bin/env node
// A browser gives a closed tab its session storage back, which a page test's tabs can't show.
import assert from "node:assert/strict";
import { test } from "node:test";
import { Browser } from "./browser.mjs";

const angry = ["Kim", "You stupid oaf, I hate you"];

async function write(tab) {
  await tab.press("Write your own");
  await tab.type("dialog input", angry[0]);
  await tab.type("dialog textarea", angry[1]);
}

// Opens the dialog, reads its boxes and cancels it.
async function boxes(tab) {
  await tab.press("Write your own");
  await tab.waitFor("dialog textarea");
  const values = await tab.run(() => [...document.querySelectorAll("input, textarea")].map((it) => it.value));
  await tab.press("Cancel");
  return values;
}

const comebacks = {
  "reopened with Ctrl+Shift+T": (browser, tab) => browser.closeAndReopen(tab),
  "restored with its session": (browser) => browser.quitAndRestore(),
};

for (const [how, bringBack] of Object.entries(comebacks)) {
  test(`a note is gone from a tab that's ${how}`, async (t) => {
    const browser = new Browser(t);
    let tab = await browser.openGame();
    await write(tab);
    await tab.press("Cancel");
    assert.deepEqual(await boxes(tab), angry);
    tab = await bringBack(browser, tab);
    assert.deepEqual(await boxes(tab), ["", ""]);
    await tab.reload();
    assert.deepEqual(await boxes(tab), ["", ""]);
  });
}
