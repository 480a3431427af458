#!/usr/bin/env node
// The ways of scrolling that a test in Stet can't try.
import assert from "node:assert/strict";
import { setTimeout as sleep } from "node:timers/promises";
import { withChromium } from "./support/chromium.mjs";

// The window is tall, so that the page can coast for a good while without leaving the card.
const phone = { width: 390, height: 2400, touch: true };

// This runs in the page.
function middleOfPad() {
  const box = document.querySelector(".pad").getBoundingClientRect();
  return { x: box.x + box.width / 2, y: box.y + box.height / 2 };
}

// A finger that lands on a chart to stop the page coasting isn't a tap.
async function checkCoasting(openTab) {
  for (const card of ["sales", "guess"]) {
    const tab = await openTab(phone);
    const kept = () => tab.run(() => [location.search, sessionStorage.length]);
    const touch = (type, touchPoints, timestamp) => tab.send("Input.dispatchTouchEvent", { type, touchPoints, timestamp });
    await tab.run(card => document.querySelector(`#step-${card}`).scrollIntoView({ behavior: "instant" }), card);
    await sleep(1000);
    const middle = await tab.run(middleOfPad);
    const before = await kept(), start = Date.now() / 1000;
    await touch("touchStart", [{ x: 200, y: 2300 }], start);
    for (let move = 1; move <= 6; move++) await touch("touchMove", [{ x: 200, y: 2300 - move * 20 }], start + move * 0.01);
    await touch("touchEnd", [], start + 0.07);
    const tap = async () => {
      await touch("touchStart", [middle]);
      await touch("touchEnd", []);
      await sleep(1000);
    };

    await tap();
    assert.deepEqual(await kept(), before, `stopping the page drew at the card "${card}"`);
    await tap();
    assert.notDeepEqual(await kept(), before, `a tap on the still page drew nothing at the card "${card}"`);
  }
}

// Some browsers scroll with the middle button, unless the page cancels its press.
async function checkMiddleButton(openTab) {
  const tab = await openTab();
  await tab.run(() => document.querySelector("#step-sales .to-chart").click());
  await sleep(1000);
  const middle = await tab.run(middleOfPad);
  await tab.run(() => addEventListener("mousedown", event => window.wasCanceled = event.defaultPrevented));
  await tab.send("Input.dispatchMouseEvent", { type: "mousePressed", button: "middle", clickCount: 1, ...middle });
  await sleep(1000);
  const found = await tab.run(() => ({ wasCanceled, focus: document.activeElement.ariaLabel, query: location.search }));
  assert.deepEqual(found, { wasCanceled: false, focus: "Charts", query: "" });
}

await withChromium(async openTab => {
  await checkCoasting(openTab);
  await checkMiddleButton(openTab);
});
