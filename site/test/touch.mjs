#!/usr/bin/env node
// A browser gives a tap to any button that's under part of the fingertip, so these taps have a width.
import assert from "node:assert/strict";
import { test } from "node:test";
import { Browser } from "./browser.mjs";

const sideways = [[640, 360], [667, 375], [740, 360], [844, 390], [915, 356]];

async function tapMiddleOf(tab, selector) {
  const { x, y, width, height } = await tab.box(selector);
  await tab.tap(x + width / 2, y + height / 2);
}

for (const [width, height] of sideways) {
  test(`at ${width} by ${height}, a tap on the nose dips it, and the buttons above still work`, async (t) => {
    const tab = await new Browser(t).openGame(width, height, { isPhone: true });
    const sheet = await tab.box("#flat-copy");
    for (const [left, below] of [[20, 5], [0, 1], [0, 5], [0, 10]]) {
      await tab.press("The cake");
      await tab.press("Fly it");
      await tab.tap(sheet.x + sheet.width / 2 - left, sheet.y + below);
      await tab.fly(1.5);
      assert.ok(await tab.has(".flying"), `a tap ${left} to the left and ${below} below stopped the flight`);
      assert.equal(await tab.text(".exposed span"), "no words");
    }

    await tapMiddleOf(tab, "[aria-label=Letters]");
    await tab.waitFor("dialog.letters");
    assert.ok(await tab.has("[aria-label=Paused]"));
    await tab.press("Close");
    await tab.press("Fly on");
    await tapMiddleOf(tab, "nav button:nth-of-type(5)");
    await tab.waitFor("[aria-label^='The question'][aria-pressed=true]");
  });
}
