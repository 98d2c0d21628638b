#!/usr/bin/env node
// A browser gives a tap to any button that's under part of the fingertip, so these taps have a width.
import assert from "node:assert/strict";
import { test } from "node:test";
import { Browser } from "./browser.mjs";

const sideways = [[640, 360], [667, 375], [740, 360], [844, 390], [915, 356]];

async function tapMiddleOf(tab, selector) {
  const { x, y, width, height } = await tab.box(selector);
  await tab.tap(x + width / 2, y + height / 2);
}

for (const [width, height] of sideways) {
  test(`at ${width} by ${height}, a tap on the nose dips it, and the buttons above still work`, async (t) => {
    const tab = await new Browser(t).openGame(width, height, { isPhone: true });
    const sheet = await tab.box("#flat-copy");
    for (const [left, below] of [[20, 5], [0, 1], [0, 5], [0, 10]]) {
      await tab.press("The cake");
      await tab.press("Fly it");
      await tab.tap(sheet.x + sheet.width / 2 - left, sheet.y + below);
      await tab.fly(1.5);
      assert.ok(await tab.has(".flying"), `a tap ${left} to the left and ${below} below stopped the flight`);
      assert.equal(await tab.text(".exposed span"), "no words");
    }

    await tapMiddleOf(tab, "[aria-label=Letters]");
    await tab.waitFor("dialog.letters");
    assert.ok(await tab.has("[aria-label=Paused]"));
    await tab.press("Close");
    await tab.press("Fly on");
    await tapMiddleOf(tab, "nav button:nth-of-type(5)");
    await tab.waitFor("[aria-label^='The question'][aria-pressed=true]");
  });
}

test("a drag that begins beside a button goes on steering", async (t) => {
  const tab = await new Browser(t).openGame(640, 360, { isPhone: true });
  const sheet = await tab.box("#flat-copy");
  const scale = sheet.width / 760;
  await tab.press("Fly it");
  await tab.touch("touchStart", sheet.x + sheet.width / 2 - 20, sheet.y + 5);
  await tab.touch("touchMove", sheet.x + 400 * scale, sheet.y + 200 * scale);
  await tab.touch("touchMove", sheet.x + 465 * scale, sheet.y + 308 * scale);
  await tab.fly(2);
  assert.equal(await tab.text(".exposed span"), "greedy,");
});

// For each button that a fingertip could reach from the sheet, the spots on the sheet that are
// nearest to its corners and its middle.
function spotsNearButtons() {
  const sheet = document.querySelector("#flat-copy").getBoundingClientRect();
  const clamp = (it, low, high) => Math.min(Math.max(it, low + 1.5), high - 1.5);
  const spots = [...document.querySelectorAll("button")].flatMap((button) => {
    const { left, top, right, bottom } = button.getBoundingClientRect();
    return [[left, top], [right, top], [left, bottom], [right, bottom], [(left + right) / 2, (top + bottom) / 2]]
      .map(([x, y]) => [clamp(x, sheet.left, sheet.right), clamp(y, sheet.top, sheet.bottom)])
      .filter(([x, y]) => Math.max(left - x, x - right, top - y, y - bottom) < 32);
  });
  return [...new Map(spots.map((spot) => [spot.map((it) => Math.round(it / 8)).join(), spot])).values()];
}

// Pressing any button changes which buttons there are, or which are pressed.
function buttons() {
  return [...document.querySelectorAll("button")].map((it) => [it.ariaLabel ?? it.textContent, it.ariaPressed]);
}

for (const [width, height] of [[568, 320], [640, 360], [915, 356], [320, 568]]) {
  test(`at ${width} by ${height}, a tap anywhere on the sheet steers, and presses nothing`, async (t) => {
    const tab = await new Browser(t).openGame(width, height, { isPhone: true });
    let taps = 0;
    for (const isPaused of [false, true]) {
      const begin = async () => {
        for (const name of ["The cake", "Fly it", ...(isPaused ? ["Pause"] : [])]) await tab.press(name);
      };

      await begin();
      const [level, before] = [await tab.text(".exposed span"), await tab.run(buttons)];
      for (const [x, y] of await tab.run(spotsNearButtons)) {
        const fingertip = [24, 48][taps++ % 2];
        const tap = `a tap ${fingertip} wide at ${x}, ${y}`;
        await tab.tap(x, y, fingertip);
        await tab.fly(0.5);
        assert.deepEqual(await tab.run(buttons), before, `${tap} pressed something`);
        assert.equal((await tab.text(".exposed span")) === level, isPaused, `${tap} should steer a plane in flight`);
        if (!isPaused) await begin();
      }
    }

    assert.ok(taps > 0);
  });
}
