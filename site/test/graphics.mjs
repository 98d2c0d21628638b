#!/usr/bin/env node
// When a browser's graphics restart, every canvas comes back blank, with its pen reset.
import assert from "node:assert/strict";
import { test } from "node:test";
import { Browser, until } from "./browser.mjs";

function pictures(tab) {
  return tab.run(() => [...document.querySelectorAll("canvas")].map((it) => it.toDataURL()));
}

async function restartGraphics(tab) {
  await tab.run(() => {
    window.isRestored = false;
    addEventListener("contextrestored", () => { isRestored = true; }, true);
  });
  await tab.browser.send("Browser.crashGpuProcess");
  await until(() => tab.run(() => isRestored));
}

async function checkThatPicturesReturn(tab) {
  await tab.fly(0);
  const before = await pictures(tab);
  await restartGraphics(tab);
  await until(async () => (await pictures(tab)).every((picture, i) => picture === before[i]));
}

test("both pictures of a paused flight come back as they were", async (t) => {
  const tab = await new Browser(t).openGame();
  await tab.press("Fly it");
  await tab.wash("greedy,", 465, 308);
  await tab.press("Pause");
  await checkThatPicturesReturn(tab);
});
