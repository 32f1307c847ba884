#!/usr/bin/env node
// A tab that the browser unloads to save memory is still the same tab, and a copy of it isn't. A
// page test can't discard a tab, duplicate it or reopen it.
import assert from "node:assert/strict";
import { fieldsIn } from "./support/chromium.mjs";
import { withTab } from "./support/tabs.mjs";

const sample = ["No trouble at all", "This took three days"];
const own = ["Lovely to see you", "Please go home"];

await withTab(async (tab) => {
  const press = (label) => tab.page.run(clickButton, label);
  const shown = () => tab.page.run(whatIsShown);
  async function write([said, meant]) {
    await tab.page.typeOver("said", said);
    await tab.page.typeOver("meant", meant);
  }

  async function finalSummary() {
    await tab.page.waitFor(".save:enabled");
    return tab.page.run(() => document.querySelector(".summary").textContent);
  }

  await write(own);
  for (let taps = 0; taps < 9; taps++) await press("Tap");
  const summary = await finalSummary();
  for (const way of ["discard", "reload"]) {
    await tab[way]();
    assert.deepEqual(await shown(), unshaken(own, { hasTiming: true }), way);
    await press("Use my last timing");
    assert.equal(await finalSummary(), summary);
  }

  await tab.duplicate();
  assert.deepEqual(await shown(), unshaken(sample));

  // After any two ways of loading the page again, it has the words just if it's the same tab.
  const isSameTab = { reload: true, discard: true, duplicate: false, reopen: false };
  for (const first in isSameTab) {
    for (const second in isSameTab) {
      let words = [first, second];
      await write(words);
      for (const way of [first, second]) {
        await tab[way]();
        if (!isSameTab[way]) words = sample;
        assert.deepEqual(await shown(), unshaken(words), `${way}, in ${first} and then ${second}`);
      }
    }
  }
});

function unshaken(words, { hasTiming = false } = {}) {
  return { words, isCovered: true, isUnshaken: true, hasTiming };
}

function whatIsShown() {
  return {
    words: Object.values(fieldsIn(document)).map((field) => field.value),
    isCovered: document.querySelector(".covered input:not(:focus)") !== null,
    isUnshaken: document.querySelector(".invitation") !== null,
    hasTiming: document.body.innerText.includes("Use my last timing"),
  };
}

function clickButton(label) {
  [...document.querySelectorAll("button")].find((it) => it.textContent.startsWith(label)).click();
}
