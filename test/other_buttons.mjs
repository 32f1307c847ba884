#!/usr/bin/env node
// Only a plain click on the poster is a tap. A page test has no middle button.
import assert from "node:assert/strict";
import { withPage } from "./support/chromium.mjs";

await withPage(async (page) => {
  await page.waitFor(".crumbs path");
  for (const how of [{ button: "right" }, { button: "middle" }, { withCtrl: true }]) {
    await page.click(".poster", how);
    assert.deepEqual(
      await page.run(whatIsShown),
      { invitation: "Tap the basket, or drag it from side to side.", taps: "" },
      JSON.stringify(how),
    );
  }

  await page.click(".poster");
  assert.deepEqual(await page.run(whatIsShown), { invitation: null, taps: "M0.0 -11v22" });
});

async function whatIsShown() {
  await new Promise(requestAnimationFrame);
  return {
    invitation: document.querySelector(".invitation")?.textContent ?? null,
    taps: document.querySelector(".timeline .taps").getAttribute("d"),
  };
}
