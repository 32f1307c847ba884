#!/usr/bin/env node
// Looks at what Chromium paints. A page test sees only the markup, so it would miss a style sheet
// that showed the second message, or faded the grains.
import assert from "node:assert/strict";
import { fieldsIn, withPage } from "./support/chromium.mjs";

await withPage(async (page) => {
  await page.waitFor(".crumbs path");
  assert.equal(await page.look(secondField), "20 dots");
  assert.ok((await page.look(percentPainted)).crumbs > 95);

  await page.typeOver("meant", "You owe me lunch");
  assert.equal(await page.look(secondField), "letters");
  await page.reload();
  assert.equal(await page.look(secondField), "16 dots");

  await page.typeOver("said", "a".repeat(51));
  await page.waitFor(".complaint");
  assert.equal(await page.look(secondField), "16 dots");
  await page.typeOver("said", "Happy to help");
  await page.waitFor("[aria-label=Tap]:enabled");

  const tap = () => page.run(() => document.querySelector("[aria-label=Tap]").click());
  for (let taps = 0; taps < 8; taps++) await tap();
  await page.waitFor(".last-tap");
  assert.equal(await page.look(secondField), "16 dots");

  await tap();
  await page.waitFor(".poster[aria-label$='YOU OWE ME LUNCH']");
  assert.equal(await page.look(secondField), "letters");
  const ending = await page.look(percentPainted);
  assert.ok(ending.crumbs > 95 && ending.flour > 95, JSON.stringify(ending));

  // This is the slate's color, as a PDF fills with it.
  assert.ok((await page.print()).includes(".1373 .1647 .1804 rg"), "the slate isn't printed");

  const usual = await page.look(brightness);
  assert.ok(usual.poster < 70 && usual.timeline < 70, JSON.stringify(usual));
  for (const scheme of ["light", "dark"]) {
    for (const setting of [{}, { "forced-colors": "active" }, { "prefers-contrast": "more" }]) {
      await page.prefer({ "prefers-color-scheme": scheme, ...setting });
      assert.deepEqual(await page.look(brightness), usual, `${scheme} ${JSON.stringify(setting)}`);
      assert.ok((await page.look(percentPainted)).flour > 95);
    }
  }
});

// The median pixel of each drawing is its ground. They're drawn in pale chalk, so it has to be dark.
function brightness(colorAt) {
  function median(selector) {
    const box = document.querySelector(selector).getBoundingClientRect();
    const greens = [];
    for (let x = box.left; x < box.right; x += 2) {
      for (let y = box.top; y < box.bottom; y += 2) greens.push(colorAt(x, y).green);
    }

    return greens.sort((a, b) => a - b)[greens.length >> 1];
  }

  return { poster: median(".poster"), timeline: median(".timeline") };
}

// A mark is a run of columns that have ink. A capital is over half an em tall, and a dot is less.
function secondField(colorAt) {
  const field = fieldsIn(document).meant;
  const box = field.getBoundingClientRect();
  const border = 5;
  const marks = [new Set()];
  for (let x = box.left + border; x < box.right - border; x += 0.5) {
    const rows = [];
    for (let y = box.top + border; y < box.bottom - border; y += 0.5) {
      if (colorAt(x, y).blue > 128) rows.push(y);
    }

    for (const row of rows) marks.at(-1).add(row);
    if (rows.length === 0) marks.push(new Set());
  }

  const heights = marks.map((rows) => rows.size / 2).filter((height) => height > 0);
  const em = parseFloat(getComputedStyle(field).fontSize);
  const tall = heights.filter((height) => height > em / 2);
  if (tall.length === 0) return `${heights.length} dots`;
  return tall.length === heights.length ? "letters" : "some of each";
}

// How many of the grains have their full color at the place where the markup puts them.
function percentPainted(colorAt) {
  const box = document.querySelector(".poster").getBoundingClientRect();
  const scale = box.width / 2000;
  function percent(group, hasColor) {
    const paths = [...document.querySelectorAll(`.${group} path`)];
    const grains = paths.flatMap((path) => [...path.getAttribute("d").matchAll(/M(\d+) (\d+)/g)]);

    // A speck reaches 3 to the right of its place.
    const colors = grains.map(([, x, y]) => colorAt(box.left + (+x + 1.5) * scale, box.top + y * scale));
    return (100 * colors.filter(hasColor).length) / colors.length;
  }

  return {
    crumbs: percent("crumbs", ({ red, blue }) => red > 195 && red - blue > 100),
    flour: percent("flour", ({ blue }) => blue > 215),
  };
}
