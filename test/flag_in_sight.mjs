#!/usr/bin/env node
// A flag's box says nothing of what clips or covers it, so this looks at its pixels.
import { expect, withTab } from "./support/chromium.mjs";

// These are screens.tests' fifteen.
const screens = [
  [320, 568], [360, 640], [360, 740], [375, 553], [375, 600], [375, 700], [390, 664], [390, 844],
  [412, 720], [430, 739], [568, 320], [667, 340], [844, 390], [932, 430], [768, 954],
];

const corners = [[0, 0], [8000, 0], [0, 6000], [8000, 6000]];
const [white, green] = [[255, 255, 255], [185, 255, 102]];

// The pole is under a pixel wide on the smallest map, so the picture is enlarged this many times.
const scale = 8;

// Where in the window the flag has its foot, and points down both sides of its pole and all over
// its cloth.
function findFlag() {
  const [pole, cloth] = [".pole", ".cloth"].map((it) => document.querySelector(`.map ${it}`));

  // The browser paints an <svg> from a whole pixel, wherever its box says that it starts.
  const { left, top } = pole.ownerSVGElement.getBoundingClientRect();
  const inWindow = (part, x, y) => {
    const at = new DOMPoint(x, y).matrixTransform(part.getScreenCTM());
    return { x: at.x - left + Math.round(left), y: at.y - top + Math.round(top) };
  };

  const found = { foot: inWindow(pole, 0, 0), pole: [], cloth: [] };
  for (let y = -36; y <= 0; y += 2) {
    for (const x of [-0.5, 0.2]) found.pole.push(inWindow(pole, x, y));
    for (let x = 3; x <= 28; x += 2) {
      const isWellInside = [-2, 2].every((off) => cloth.isPointInFill({ x, y: y + off }));
      if (isWellInside) found.cloth.push(inWindow(cloth, x, y));
    }
  }

  return { ...found, scrolled: scrollY, width: innerWidth, height: innerHeight };
}

async function expectWhole(tab, [east, south], when) {
  const flag = await tab.run(findFlag);
  const where = `At ${flag.width} by ${flag.height}, ${when}, the flag at (${east}, ${south})`;
  const map = await tab.boxOf("#sky");
  const at = (meters) => (meters * map.width) / 8000;
  const slip = Math.hypot(flag.foot.x - map.x - at(east), flag.foot.y - map.y - at(south));
  expect(slip < 1, `${where} has its foot ${slip} pixels away`);

  const [left, top] = [flag.foot.x, flag.foot.y].map((it) => Math.max(Math.floor(it) - 50, 0));
  const clip = { x: left, y: top + flag.scrolled, width: 100, height: 100, scale };
  const colorAt = await tab.picture(clip);
  for (const [part, color] of [["pole", white], ["cloth", green]]) {
    const seen = flag[part].filter(({ x, y }) => {
      const isInWindow = x >= 0 && x < flag.width && y >= 0 && y < flag.height;
      const shown = colorAt((x - left) * scale, (y - top) * scale);
      return isInWindow && color.every((it, i) => Math.abs(it - shown[i]) <= 40);
    });
    const isWhole = seen.length >= 30 && seen.length === flag[part].length;
    expect(isWhole, `${where} shows ${seen.length} of ${flag[part].length} points of its ${part}`);
  }
}

// She tries each of these places, and launches at the last.
async function check(tab, screen, places) {
  await tab.resize(...screen);
  await tab.open("/?level=pilot&sky=21");
  await tab.click("See the pilot's plan");
  for (const place of places) {
    await tab.plant(...place);
    await expectWhole(tab, place, "before the launch");
  }

  for (const step of ["Launch", "Skip to the landing"]) {
    await tab.click(step);
    await expectWhole(tab, places.at(-1), `after "${step}"`);
  }
}

await withTab(async (tab) => {
  await tab.emulate({});
  for (const screen of [[375, 600], [1280, 800]]) {
    await check(tab, screen, [[4000, 3000], ...corners, [7940, 3000], [4000, 60]]);
  }

  // The scale bar is at the last of these. Each screen launches from a different one.
  const places = [...corners, [4000, 0], [8000, 3000], [4000, 6000], [0, 3000], [700, 5950]];
  for (const [i, screen] of screens.entries()) {
    await check(tab, screen, [...places, places[i % places.length]]);
  }
});
