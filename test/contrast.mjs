#!/usr/bin/env node
// What the charts show in a contrast theme, which a test in Stet can neither turn on nor see.
import assert from "node:assert/strict";
import { withChromium } from "./support/chromium.mjs";
import { addStyles, inkOf } from "./support/pictures.mjs";

// These run in the page.
async function scrollTo(selector, block = "center") {
  document.querySelector(selector).scrollIntoView({ block });
  for (let frame = 0; frame < 3; frame++) await new Promise(requestAnimationFrame);
}

async function press(name) {
  [...document.querySelectorAll("button")].find(button => (button.ariaLabel ?? button.textContent) === name).click();
  await new Promise(requestAnimationFrame);
}

async function slideTo(name, value) {
  const slider = document.querySelector(`input[aria-label="${name}"]`);
  slider.value = value;
  slider.dispatchEvent(new Event("input", { bubbles: true }));
  await new Promise(requestAnimationFrame);
}

// It's August 31, 2027 in the race, with May spoiled.
async function openInTheme(openTab, scheme) {
  const media = { "forced-colors": "active", "prefers-color-scheme": scheme, "prefers-reduced-motion": "reduce" };
  const tab = await openTab({ media });
  await addStyles(tab, "* { transition: none !important }");

  // A mark that has lost its color would still show as a gap in these lines.
  await addStyles(tab, "main :is(.gridline, .plot, .bars) { border-style: none !important }");
  await tab.run(press, "Spoil May");
  await tab.run(slideTo, "Date of the race", 13);
  return tab;
}

async function expectShown(tab, selector, count) {
  const shown = (await inkOf(tab, selector)).map(ink => ink.most >= 3);
  assert.deepEqual(shown, Array(count).fill(true), `${selector} should show ${count} times`);
}

// These differ by how much of them is filled, and so by more than color.
const look = ({ share }) => share > 0.9 ? "solid" : share > 0.15 && share < 0.7 ? "striped" : share < 0.05 ? "hollow" : "unclear";

async function expectAugustsBars(tab, chart) {
  await expectShown(tab, `${chart} .sales-bar`, 18);
  const looks = (await inkOf(tab, `${chart} .sales-bar`, 2)).map(look);
  assert.deepEqual(looks, [...Array(10).fill("solid"), ...Array(4).fill("striped"), ...Array(4).fill("hollow")]);
  assert.deepEqual((await inkOf(tab, `${chart} .swatch.sales-ink`)).map(look), ["striped"]);
}

async function checkAugust(tab) {
  await tab.run(scrollTo, "#step-13", "start");
  await expectAugustsBars(tab, "#stage");
  await expectShown(tab, "#stage .pile", 14);
  await expectShown(tab, "#stage .headline .dot", 14);
  await expectShown(tab, "#stage .headline .dot span", 1);
  assert.equal(await tab.run(() => document.querySelector("#stage .headline .dot span").textContent), "20.2%");

  await tab.run(scrollTo, "#race .track");
  await expectAugustsBars(tab, "#race .track");
  await expectShown(tab, "#race .band", 4);

  await tab.run(scrollTo, "#timing");
  await addStyles(tab, "#timing .bars span { visibility: hidden }");
  await expectShown(tab, "#timing .bars div", 10);
}

await withChromium(async openTab => {
  for (const scheme of ["light", "dark"]) {
    console.log(`In a ${scheme} theme`);
    await checkAugust(await openInTheme(openTab, scheme));
  }
});
