#!/usr/bin/env node
// When a browser's graphics restart, every canvas comes back blank, with its pen reset.
import { test } from "node:test";
import { Browser, until } from "./browser.mjs";

function pictures(tab) {
  return tab.run(() => [...document.querySelectorAll("canvas")].map((it) => it.toDataURL()));
}

async function restartGraphics(tab) {
  await tab.run(() => {
    window.isRestored = false;
    addEventListener("contextrestored", () => { isRestored = true; }, true);
  });
  await tab.browser.send("Browser.crashGpuProcess");
  await until(() => tab.run(() => isRestored));
}

const steps = {
  "waiting": async () => {},
  "flying": async (tab) => {
    await tab.press("Fly it");
    await tab.pointAt(465, 308);
    await tab.fly(2);
  },
  "paused": async (tab) => {
    await tab.wash("greedy,", 465, 308);
    await tab.press("Pause");
  },
  "flying on": async (tab) => {
    await tab.press("Fly on");
    await tab.wash("thieving,", 290, 364);
  },
  "at the window": (tab) => tab.flyToTheReply(),
  "in Letters": async (tab) => {
    await tab.press("Letters");
    await tab.waitFor(".kept canvas");
  },
};

// The same game is played in two browsers, and one has its graphics restarted during every step
// and again after it.
test("every canvas comes to show just what it would have without a restart", async (t) => {
  const steady = await new Browser(t).openGame();
  const shaken = await new Browser(t, "--disable-gpu-process-crash-limit").openGame();
  for (const [name, step] of Object.entries(steps)) {
    await t.test(name, async () => {
      await Promise.all([step(steady), step(shaken), restartGraphics(shaken)]);
      await steady.fly(0);
      const expected = await pictures(steady);
      const isTheSame = async () => (await pictures(shaken)).every((picture, i) => picture === expected[i]);
      await until(isTheSame);
      await restartGraphics(shaken);
      await until(isTheSame);
    });
  }
});
