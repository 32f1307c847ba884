#!/usr/bin/env node
// A field holds exactly what was typed or pasted. Chromium loses its place in text that a style has
// made longer, as capitals do to a ß, and a page test's editing doesn't show that.
import assert from "node:assert/strict";
import { withPage } from "./support/chromium.mjs";

await withPage(async (page) => {
  const value = () => page.run(() => document.activeElement.value);
  async function replaceAll(enter, text) {
    await page.edit("selectAll");
    await enter(text);
    assert.equal(await value(), text);
    assert.equal(await page.run(() => document.querySelector(".complaint")), null);
  }

  await page.waitFor(".crumbs path");
  for (const field of [0, 1]) {
    await page.run((it) => document.querySelectorAll("input")[it].focus(), field);
    for (const first of ["Viel Spaß", "Große Grüße", "ﬁne"]) {
      await replaceAll(page.paste, first);
      await replaceAll(page.typeKeys, "Kein Problem");
      await replaceAll(page.paste, first);
      await replaceAll(page.paste, "Nein danke");
    }

    await replaceAll(page.typeKeys, "Viel Spaß");
    await page.edit(...Array(4).fill("moveLeftAndModifySelection"));
    await page.typeKeys("Glück");
    assert.equal(await value(), "Viel Glück");
  }
});
