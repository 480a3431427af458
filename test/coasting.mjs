#!/usr/bin/env node
// A finger that lands on a chart to stop the page coasting isn't a tap. In a test in Stet, the page
// stops as soon as a finger lifts.
import assert from "node:assert/strict";
import { setTimeout as sleep } from "node:timers/promises";
import { withChromium } from "./support/chromium.mjs";

// The window is tall, so that the page can coast for a good while without leaving the card.
const phone = { width: 390, height: 2400, touch: true };

await withChromium(async openTab => {
  for (const card of ["sales", "guess"]) {
    const tab = await openTab(phone);
    const kept = () => tab.run(() => [location.search, sessionStorage.length]);
    const touch = (type, touchPoints, timestamp) => tab.send("Input.dispatchTouchEvent", { type, touchPoints, timestamp });
    await tab.run(card => document.querySelector(`#step-${card}`).scrollIntoView({ behavior: "instant" }), card);
    await sleep(1000);
    const middle = await tab.run(() => {
      const box = document.querySelector(".pad").getBoundingClientRect();
      return { x: box.x + box.width / 2, y: box.y + box.height / 2 };
    });

    const before = await kept(), start = Date.now() / 1000;
    await touch("touchStart", [{ x: 200, y: 2300 }], start);
    for (let move = 1; move <= 6; move++) await touch("touchMove", [{ x: 200, y: 2300 - move * 20 }], start + move * 0.01);
    await touch("touchEnd", [], start + 0.07);
    const tap = async () => {
      await touch("touchStart", [middle]);
      await touch("touchEnd", []);
      await sleep(1000);
    };

    await tap();
    assert.deepEqual(await kept(), before, `stopping the page drew at the card "${card}"`);
    await tap();
    assert.notDeepEqual(await kept(), before, `a tap on the still page drew nothing at the card "${card}"`);
  }
});
