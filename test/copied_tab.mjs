#!/usr/bin/env node
// A browser copies a tab's storage into one that's duplicated, reopened or opened from it. A page
// test's tabs always start empty, so it can't see that.
import assert from "node:assert/strict";
import { fieldsIn, withPage } from "./support/chromium.mjs";

await withPage(async (page) => {
  await page.waitFor(".crumbs path");
  await page.typeOver("meant", "You owe me lunch");
  await page.reload();

  const sample = "This took three days";
  assert.deepEqual(await page.run(meantInCopy), { opened: sample, reloaded: sample });

  await page.reload();
  assert.equal(await page.run(() => fieldsIn(document).meant.value), "You owe me lunch");
});

async function meantInCopy() {
  const copy = window.open("/");
  async function meant() {
    while (!copy.document.querySelector("body:not(.old) .crumbs path")) {
      await new Promise((resolve) => setTimeout(resolve, 50));
    }

    return fieldsIn(copy.document).meant.value;
  }

  const opened = await meant();
  copy.document.body.classList.add("old");
  copy.location.reload();
  const reloaded = await meant();
  copy.close();
  return { opened, reloaded };
}
