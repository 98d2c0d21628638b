#!/usr/bin/env node
// What's left after a browser is killed, which a page test can't do.
import assert from "node:assert/strict";
import { test } from "node:test";
import { setTimeout as sleep } from "node:timers/promises";
import { Browser, until } from "./browser.mjs";

async function winTheCake(tab) {
  await tab.press("Fly it");
  for (const [word, x, y] of [["greedy", 465, 308], ["thieving", 290, 364], ["never", 432, 420], ["stupid", 470, 476]]) {
    await tab.wash(word, x, y);
  }

  await tab.pointAt(380, 40);
  await tab.flyToTheReply();
  assert.ok(await tab.has(".answer [aria-label='3 of 3 hearts']"));
}

async function flyUnsteered(tab) {
  await tab.press("Fly it");
  await tab.flyToTheReply();
}

async function flyTheFirstLetterAgain(tab) {
  await tab.press("Letters");
  await tab.press("Fly again: First letter to Sam");
  await flyUnsteered(tab);
  assert.ok(await tab.has(".answer [aria-label='0 of 3 hearts']"));
}

async function crashAndReopen(browser) {
  await sleep(2000);
  await browser.kill();
  browser.start();
  return browser.openGame();
}

const threeHearts = "[aria-label='The cake, 3 of 3 hearts']";

test("after a crash, the page has the hearts and opens on the warm note", async (t) => {
  const browser = new Browser(t);
  let tab = await browser.openGame();
  await winTheCake(tab);
  await tab.press("Write back");
  await tab.waitFor(".notice .pair");
  const warm = await tab.run(() => document.querySelector("#flat-copy").ariaLabel);

  tab = await crashAndReopen(browser);
  await tab.waitFor(threeHearts);
  await until(() => tab.run((it) => document.querySelector("#flat-copy").ariaLabel === it, warm));
  await flyTheFirstLetterAgain(tab);
  assert.ok(await tab.has(threeHearts));
  await tab.reload();
  await tab.waitFor(threeHearts);
});

test("a crash takes nothing, even hearts whose letter has been replaced", async (t) => {
  const browser = new Browser(t);
  let tab = await browser.openGame();

  // Chromium writes a site's first saves after five seconds, and later ones much more slowly.
  await tab.press("The trumpet");
  await flyUnsteered(tab);
  await sleep(5000);
  await tab.press("The cake");
  await winTheCake(tab);
  await flyTheFirstLetterAgain(tab);
  const before = await tab.winnings();
  tab = await crashAndReopen(browser);
  await until(async () => await tab.winnings() === before);
});
