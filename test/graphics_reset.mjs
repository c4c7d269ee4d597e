#!/usr/bin/env node
// Restarts Chromium's GPU process, as a driver's reset would, and checks that the sheet comes back.
import assert from "node:assert/strict";
import { eventually, withGame } from "./chromium.mjs";

// Waits until every canvas has really been lost, and given back.
async function resetGraphics({ browser, run }) {
  await run(() => {
    window.restored = Promise.all([...document.querySelectorAll("canvas")].map(
      canvas => new Promise(resolve => canvas.addEventListener("contextrestored", resolve))
    ));
  });
  await browser("Browser.crashGpuProcess");
  await run(() => window.restored);
}

// A canvas's red, green, blue and alpha in an area of the sheet, averaged over each `cell` units
// square. It reads a copy, since Chromium takes a canvas that's often read away from the GPU.
function colors({ run }, selector, [x, y, width, height], cell = 1) {
  return run((selector, x, y, width, height, cell) => {
    const canvas = document.querySelector(selector), scale = canvas.width / 1280;
    const copy = new OffscreenCanvas(width / cell, height / cell);
    const pen = copy.getContext("2d", { willReadFrequently: true });
    pen.imageSmoothingQuality = "high";
    pen.drawImage(canvas, x * scale, y * scale, width * scale, height * scale, 0, 0, copy.width, copy.height);
    return [...pen.getImageData(0, 0, copy.width, copy.height).data];
  }, selector, x, y, width, height, cell);
}

function texts({ run }, selector) {
  return run(selector => [...document.querySelectorAll(selector)].map(it => it.textContent), selector);
}

function click({ run }, selector) {
  return eventually(() => run(selector => document.querySelector(selector).click(), selector));
}

async function mouse({ run, send }, types, x, y) {
  const sheet = await run(() => document.querySelector("#scene").getBoundingClientRect().toJSON());
  const scale = sheet.width / 1280;
  for (const type of types) {
    await send("Input.dispatchMouseEvent", {
      type, x: sheet.x + x * scale, y: sheet.y + y * scale, button: "left", clickCount: 1,
    });
  }
}

const aim = (game, x, y) => mouse(game, ["mouseMoved"], x, y);
const lob = (game, x, y) => mouse(game, ["mouseMoved", "mousePressed", "mouseReleased"], x, y);

async function failOnErrata(game) {
  await click(game, `[data-tip="Errata"]`);
  await lob(game, 900, 650);
  await eventually(async () => assert.match((await texts(game, ".tray button"))[0], /lost/));
  await click(game, ".tools button");
  await eventually(async () => assert.equal((await texts(game, "#notes li")).length, 1));
}

await withGame({ width: 1280, height: 800, pixelRatio: 2 }, async game => {
  await failOnErrata(game);
  await aim(game, 900, 620);
  const hasInk = async (canvas, area, red) =>
    (await colors(game, canvas, area)).some((value, at, all) => at % 4 === 0 && value < red && all[at + 3] > 200);
  const checkSheet = async () => {
    assert.deepEqual(await colors(game, "#paper", [10, 310, 1, 1]), [251, 247, 234, 255], "the paper");
    assert(await hasInk("#paper", [598, 301, 4, 18], 230), "the grid");
    assert(await hasInk("#paper", [1090, 60, 20, 12], 120), "the binding");
    assert(await hasInk("#paper", [600, 140, 80, 16], 120), "the briefing");
    assert(await hasInk("#paper", [740, 260, 60, 60], 120), "the eraser");
    assert.deepEqual(await colors(game, "#paper", [410, 215, 1, 1]), [35, 47, 85, 255], "the blot");
    assert(await hasInk("#paper", [340, 605, 60, 16], 170), "the ghost's note");
    assert(await hasInk("#scene", [890, 610, 20, 20], 220), "the crosshair");
  };
  await eventually(checkSheet);
  const tags = await texts(game, ".tray button");
  await resetGraphics(game);
  await eventually(checkSheet);
  assert.deepEqual(await texts(game, ".tray button"), tags);
  assert.equal((await texts(game, "#notes li")).length, 1);
});

// The whole of each canvas, in cells that are coarse enough to hide how its edges are smoothed.
async function pictures(game) {
  const ids = await game.run(() => [...document.querySelectorAll("canvas")].map(it => it.id));
  return Promise.all(ids.map(id => colors(game, `#${id}`, [0, 0, 1280, 720], 8)));
}

function assertAlike(before, after) {
  assert.equal(after.length, before.length);
  before.forEach((picture, index) => {
    const differing = picture.filter((value, at) => Math.abs(value - after[index][at]) > 8).length;
    assert.equal(differing, 0, `canvas ${index} differs in ${differing} values`);
  });
}

// Help stops the clock, so every canvas has to come back just as it was, after each reset. At 1440
// by 880 the sheet has one pixel to the unit, so a pen that has been reset is at the right scale.
for (const screen of [
  { width: 1440, height: 880, pixelRatio: 1 },
  { width: 844, height: 390, pixelRatio: 3 },
]) {
  await withGame(screen, async game => {
    await failOnErrata(game);
    await lob(game, 1075, 430);
    await click(game, ".tools button:nth-child(4)");
    await game.run(() => new Promise(done => requestAnimationFrame(() => requestAnimationFrame(done))));
    const before = { pictures: await pictures(game), words: await texts(game, "main") };
    for (let reset = 0; reset < 2; reset++) {
      await resetGraphics(game);
      await eventually(async () => assertAlike(before.pictures, await pictures(game)));
      assert.deepEqual(await texts(game, "main"), before.words);
    }
  });
}
