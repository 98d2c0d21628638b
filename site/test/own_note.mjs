#!/usr/bin/env node
// A browser gives a closed tab its session storage back, which a page test's tabs can't show.
import assert from "node:assert/strict";
import { test } from "node:test";
import { Browser, network } from "./browser.mjs";

const angry = ["Kim", "You stupid oaf, I hate you"];

async function write(tab) {
  await tab.press("Write your own");
  await tab.type("dialog input", angry[0]);
  await tab.type("dialog textarea", angry[1]);
}

// Opens the dialog, reads its boxes and cancels it.
async function boxes(tab) {
  await tab.press("Write your own");
  await tab.waitFor("dialog textarea");
  const values = await tab.run(() => [...document.querySelectorAll("input, textarea")].map((it) => it.value));
  await tab.press("Cancel");
  return values;
}

const comebacks = {
  "reopened with Ctrl+Shift+T": (browser, tab) => browser.closeAndReopen(tab),
  "restored with its session": (browser) => browser.quitAndRestore(),
};

// What may be done between writing the note and closing its tab.
const pasts = {
  "canceled": async (tab) => {
    await tab.press("Cancel");
    assert.deepEqual(await boxes(tab), angry);
  },
  "left in its dialog": async () => {},
  "flown": async (tab) => {
    await tab.press("Fold it");
    await tab.press("Fly it");
    await tab.fly(2);
  },
  "reloaded": async (tab) => {
    await tab.reload();
    assert.deepEqual(await boxes(tab), angry);
  },

  // The restored tab stalls too, so the first page to start in it is one that was reloaded.
  "caught halfway through a reload": async (tab) => {
    network.isStalled = true;
    await tab.reload();
  },
};

for (const [how, bringBack] of Object.entries(comebacks)) {
  for (const [past, goOn] of Object.entries(pasts)) {
    test(`a note that was ${past} is gone from a tab that's ${how}`, async (t) => {
      const browser = new Browser(t);
      let tab = await browser.openGame();
      await write(tab);
      await goOn(tab);
      tab = await bringBack(browser, tab);
      if (network.isStalled) {
        await tab.waitFor("title");
        network.isStalled = false;
        await tab.reload();
      }

      assert.deepEqual(await boxes(tab), ["", ""]);
      const traces = await tab.run(() => JSON.stringify([sessionStorage, localStorage, document.body.outerHTML]));
      assert.doesNotMatch(traces, /Kim|oaf/);
      await tab.reload();
      assert.deepEqual(await boxes(tab), ["", ""]);
    });
  }
}
