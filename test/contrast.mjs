#!/usr/bin/env node
// What the charts show in a contrast theme, which a test in Stet can neither turn on nor see.
import assert from "node:assert/strict";
import { withChromium } from "./support/chromium.mjs";
import { addStyles, effectOf, inkOf } from "./support/pictures.mjs";

// These run in the page.
async function scrollTo(selector, block = "center") {
  document.querySelector(selector).scrollIntoView({ block });
  for (let frame = 0; frame < 3; frame++) await new Promise(requestAnimationFrame);
}

async function press(name) {
  [...document.querySelectorAll("button")].find(button => (button.ariaLabel ?? button.textContent) === name).click();
  await new Promise(requestAnimationFrame);
}

async function slideTo(name, value) {
  const slider = document.querySelector(`input[aria-label="${name}"]`);
  slider.value = value;
  slider.dispatchEvent(new Event("input", { bubbles: true }));
  await new Promise(requestAnimationFrame);
}

// A mark is whatever paints and has no words. This gives one of each kind its name, in `data-mark`.
function findMarks(scope) {
  const paint = element => ["", "::before"].map(part => {
    const { backgroundColor, backgroundImage, boxShadow, borderWidth } = getComputedStyle(element, part);
    return `${backgroundColor} ${backgroundImage} ${boxShadow} ${borderWidth}`;
  }).join();
  const marks = new Map();
  for (const element of document.querySelectorAll("[data-mark]")) delete element.dataset.mark;
  for (const element of document.querySelectorAll(scope)) {
    const { width, height } = element.getBoundingClientRect();
    const shows = width >= 2 && height >= 2 && element.checkVisibility({ opacityProperty: true });
    const paints = element instanceof SVGGeometryElement || paint(element) !== paint(document.head);
    const kind = `${element.parentElement.closest("[class]").classList[0]} ${[element.localName, ...element.classList].join(".")}`;
    if (shows && paints && element.textContent === "") marks.set(kind, element);
  }

  for (const [kind, element] of marks) element.dataset.mark = kind;
  return [...marks.keys()];
}

function setTheme(tab, scheme, forced) {
  const media = { "forced-colors": forced, "prefers-color-scheme": scheme, "prefers-reduced-motion": "reduce" };
  return tab.send("Emulation.setEmulatedMedia", { features: Object.entries(media).map(([name, value]) => ({ name, value })) });
}

// It's August 31, 2027 in the race, with May spoiled.
async function openInTheme(openTab, scheme) {
  const tab = await openTab();
  await setTheme(tab, scheme, "active");
  await addStyles(tab, "* { transition: none !important }");
  await tab.run(press, "Spoil May");
  await tab.run(slideTo, "Date of the race", 13);
  return tab;
}

async function expectShown(tab, selector, count) {
  const shown = (await inkOf(tab, selector)).map(ink => ink.most >= 3);
  assert.deepEqual(shown, Array(count).fill(true), `${selector} should show ${count} times`);
}

// These differ by how much of them is filled, and so by more than color.
const look = ({ share }) => share > 0.9 ? "solid" : share > 0.15 && share < 0.7 ? "striped" : share < 0.05 ? "hollow" : "unclear";

async function expectAugustsBars(tab, chart) {
  await expectShown(tab, `${chart} .sales-bar`, 18);
  const looks = (await inkOf(tab, `${chart} .sales-bar`, 2)).map(look);
  assert.deepEqual(looks, [...Array(10).fill("solid"), ...Array(4).fill("striped"), ...Array(4).fill("hollow")]);
  assert.deepEqual((await inkOf(tab, `${chart} .swatch.sales-ink`, 2)).map(look), ["striped"]);
}

async function checkAugust(tab) {
  await tab.run(scrollTo, "#step-13", "start");
  await expectAugustsBars(tab, "#stage");
  await expectShown(tab, "#stage .pile", 14);
  await expectShown(tab, "#stage .headline .dot", 14);
  await expectShown(tab, "#stage .headline .dot span", 1);
  assert.equal(await tab.run(() => document.querySelector("#stage .headline .dot span").textContent), "20.2%");

  await tab.run(scrollTo, "#race .track");
  await expectAugustsBars(tab, "#race .track");
  await expectShown(tab, "#race .band", 4);

  await tab.run(scrollTo, "#timing");
  await addStyles(tab, "#timing .bars span { visibility: hidden }");
  await expectShown(tab, "#timing .bars div", 10);
}

// The marks are found in the page's own colors, and not listed, so that a new one is checked too.
async function missingMarks(tab, scheme) {
  const missing = [];
  for (const [place, scope] of [
    ["#step-guess", "#stage figure *"],
    ["#step-verdict", "#stage figure *"],
    ["#race", ":is(#ledger, #race) :is(figure, .triangle, footer, .progress, .shapes) *"],
  ]) {
    await tab.run(scrollTo, place, "start");
    await setTheme(tab, scheme, "none");
    const kinds = await tab.run(findMarks, scope);
    assert.ok(kinds.length > 10, `there should be marks at ${place}`);
    await setTheme(tab, scheme, "active");
    for (const kind of kinds) {
      const mark = `[data-mark="${kind}"]`;
      if (place === "#race") await tab.run(scrollTo, mark);
      if ((await inkOf(tab, mark, -1))[0].most < 3) missing.push(kind);
    }
  }

  return missing;
}

// Each of these has words, and a fill or an outline that says something more. Taking away the class
// or the attribute has to change at least that share of its pixels.
const states = [
  ["#race .cell.in-column", "in-column", 0.1],
  ["#race .headlines .in-column", "in-column", 0.5],
  ["#race .in-row", "in-row", 0.1],
  ["#race .spoiled", "spoiled", 0.03],
  ["#race .winner", "winner", 0.5],
  ["#race .shapes [aria-pressed=true]", "aria-pressed", 0.05],
  ["#race .months [aria-pressed=true]", "aria-pressed", 0.05],
];

async function missingStates(tab) {
  const missing = [];
  for (const [selector, state, least] of states) {
    await tab.run(scrollTo, selector);
    const [{ share }] = await effectOf(tab, selector, () => tab.run((selector, state) => {
      const element = document.querySelector(selector);
      element.classList.remove(state);
      element.removeAttribute(state);
    }, selector, state));
    if (share < least) missing.push(selector);
  }

  return missing;
}

async function checkEveryMark(tab, scheme) {
  for (const name of ["It stays at 8%", "Open the books"]) await tab.run(press, name);
  assert.deepEqual([...await missingMarks(tab, scheme), ...await missingStates(tab)], []);
}

await withChromium(async openTab => {
  for (const scheme of ["light", "dark"]) {
    console.log(`In a ${scheme} theme`);
    await checkEveryMark(await openInTheme(openTab, scheme), scheme);
    await checkAugust(await openInTheme(openTab, scheme));
  }
});
