#!/usr/bin/env node
// With forced colors, a browser drops backgrounds and shadows, but leaves an SVG's fills. This
// looks at what's really painted: a part shows where hiding it changes the pixels by 3 to 1.
import { expect, withTab } from "./support/chromium.mjs";
import { fiveRounds } from "./support/saves.mjs";

function luminance(color) {
  const [r, g, b] = color
    .map((it) => it / 255)
    .map((it) => (it <= 0.04045 ? it / 12.92 : ((it + 0.055) / 1.055) ** 2.4));
  return 0.2126 * r + 0.7152 * g + 0.0722 * b;
}

function standsOut(color, ground) {
  const [a, b] = [color, ground].map((it) => luminance(it) + 0.05);
  return a >= 3 * b || b >= 3 * a;
}

// The whole pixels that a stretch touches.
function pixels(from, length) {
  const first = Math.floor(from);
  return Array.from({ length: Math.ceil(from + length) - first }, (_, i) => first + i);
}

function boxesOf(tab, selector) {
  return tab.run((it) => {
    return [...document.querySelectorAll(it)].map((part) => part.getBoundingClientRect().toJSON());
  }, selector);
}

// Gives these parts' boxes, and a function that says along how much of a box's width they show.
async function lookAt(tab, selector) {
  const setVisibility = (value) => tab.run((it, visibility) => {
    for (const part of document.querySelectorAll(it)) part.style.visibility = visibility;
  }, selector, value);
  const shown = await tab.picture();
  await setVisibility("hidden");
  const hidden = await tab.picture();
  await setVisibility("");
  const share = (box) => {
    const [columns, rows] = [pixels(box.x, box.width), pixels(box.y, box.height)];
    const showing = columns.filter((x) => rows.some((y) => standsOut(shown(x, y), hidden(x, y))));
    return showing.length / columns.length;
  };

  return { boxes: await boxesOf(tab, selector), share };
}

// Each of these parts shows along most of its width, or else that of the `piece` of its box.
async function expectShown(tab, where, selector, count, least, piece = (box) => box) {
  const { boxes, share } = await lookAt(tab, selector);
  expect(boxes.length === count, `${where}: there are ${boxes.length} of ${selector}`);
  const faint = boxes.filter((box) => !(share(piece(box)) >= least));
  expect(faint.length === 0, `${where}: ${faint.length} of ${count} ${selector} don't show`);
  return boxes;
}

const middleOf = (box) => ({ x: box.x + box.width / 2, y: box.y + box.height / 2 });
const aboveItsNumber = (leg) => ({ ...leg, height: 4 });

async function checkPlan(tab, theme) {
  const where = `${theme} plan`;
  await tab.open("/?level=pilot&sky=26");
  await tab.click("See the pilot's plan");
  await expectShown(tab, where, ".lane path", 4, 0.7);
  const legs = await expectShown(tab, where, ".leg", 5, 0.8, aboveItsNumber);

  // The wisps' lane is on top.
  const lanes = (await boxesOf(tab, ".lane")).reverse().map((lane) => middleOf(lane).y);
  const { boxes: [track], share } = await lookAt(tab, ".strip .track");
  for (const [i, y] of lanes.entries()) {
    expect(share({ ...track, y: y - 2, height: 4 }) >= 0.9, `${where}: lane ${i + 1} has no line`);
  }

  for (const [i, [minutes, lane]] of [[3, 0], [7, 2], [2, 1], [5, 3], [9, 0]].entries()) {
    const isInLane = Math.abs(middleOf(legs[i]).y - lanes[lane]) <= 1;
    const isAsLong = Math.abs(legs[i].width - (track.width * minutes) / 26) <= 1;
    expect(isInLane && isAsLong, `${where}: leg ${i + 1} is out of place`);
  }
}

// The round's four gauges come before those of her habits, and each four end with the puffs.
async function checkDebrief(tab, theme) {
  const where = `${theme} debrief`;
  await tab.open("/", fiveRounds);
  await expectShown(tab, where, ".gauges .glyph path", 8, 0.7);
  await expectShown(tab, where, ".needle", 8, 0.5);
  await expectShown(tab, where, ".whisker", 8, 0.7);
  const mark = (it) => ({ x: middleOf(it).x - 1, y: it.y - 6, width: 2, height: it.height + 12 });
  const bands = await expectShown(tab, where, ".fair", 8, 0.3, mark);
  const bars = await expectShown(tab, where, ".gauges li:last-child .lean", 2, 0.8);
  for (const [i, bar] of bars.entries()) {
    const isFromMark = Math.abs(bar.right - middleOf(bands[4 * i + 3]).x) <= 1;
    expect(isFromMark && bar.width > 10, `${where}: the puffs' bar doesn't reach left from 100%`);
  }
}

// Marks every part of the screen that has no words, and gives a selector for each kind. That leaves
// out the land's pictures, which keep their own colors.
function markWordlessParts() {
  for (const part of document.querySelectorAll("*")) delete part.dataset.kindOfPart;
  const screen = document.querySelector("dialog") ?? document.querySelector("main");
  const kinds = new Set();
  for (const part of screen.querySelectorAll(":not(svg *, .map *, .picture *, table *, input)")) {
    const isDrawn = part.tagName === "svg" || part.childNodes.length === 0;
    const { width, height } = part.getBoundingClientRect();
    if (!isDrawn || width < 4 || height < 4) continue;
    part.dataset.kindOfPart = part.classList[0] ?? part.tagName;
    kinds.add(`[data-kind-of-part=${part.dataset.kindOfPart}]`);
  }

  return [...kinds];
}

// Nothing that speaks by its paint alone is lost, including any part that's added later.
async function checkScreen(tab, where) {
  const kinds = await tab.run(markWordlessParts);
  expect(kinds.length > 0, `${where}: nothing was looked at`);
  for (const selector of kinds) {
    const { boxes, share } = await lookAt(tab, selector);
    const lost = boxes.filter((box) => share(box) * box.width < 1);
    expect(lost.length === 0, `${where}: ${lost.length} of ${boxes.length} ${selector} don't show`);
  }
}

async function checkEveryScreen(tab, theme) {
  await tab.open("/?level=ace&sky=5", fiveRounds);
  await tab.click("Puffs");
  await checkScreen(tab, `${theme}, with the puffs picked`);
  await tab.hover(".lane[aria-pressed=true]");
  await checkScreen(tab, `${theme}, with the pointer on them`);
  await tab.click("See the pilot's plan");
  await checkScreen(tab, `${theme}, with an Ace's lanes disabled`);
  await tab.plant(4000, 3000);
  for (const step of ["Launch", "Skip to the landing"]) await tab.click(step);
  await checkScreen(tab, `${theme}, after a landing`);
  await tab.open("/", fiveRounds);
  await checkScreen(tab, `${theme}, in the debrief`);
  const dialogs = [["How to play", "Got it"], ["Logbook", "Close"], ["New round", "Cancel"]];
  for (const [opener, closer] of dialogs) {
    await tab.click(opener);
    await checkScreen(tab, `${theme}, in "${opener}"`);
    await tab.click(closer);
  }
}

await withTab(async (tab) => {
  await tab.resize(1280, 1200);
  for (const theme of ["light", "dark"]) {
    await tab.emulate({ "forced-colors": "active", "prefers-color-scheme": theme });
    await checkPlan(tab, theme);
    await checkDebrief(tab, theme);
    await checkEveryScreen(tab, theme);
  }
});
