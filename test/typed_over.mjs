#!/usr/bin/env node
// A field holds exactly what was typed or pasted. Chromium loses its place in text that a style has
// made longer, as capitals do to a ß, and a page test's editing doesn't show that.
import assert from "node:assert/strict";
import { withPage } from "./support/chromium.mjs";

const everyLetter = Array.from({ length: 0x10000 }, (_, code) => String.fromCharCode(code));
const growing = everyLetter.filter((it) => it.toUpperCase().length + it.toLowerCase().length > 2);
const ordinary = [..."aZé 7|[ß"];

let seed = 1;
function below(count) {
  seed = (seed * 48271) % 2147483647;
  return seed % count;
}

function drawnLetters() {
  const kinds = Array.from({ length: 1 + below(4) }, () => (below(2) ? growing : ordinary));
  return kinds.map((kind) => kind[below(kind.length)]).join("");
}

await withPage(async (page) => {
  const value = () => page.run(() => document.activeElement.value);
  async function replaceAll(enter, text) {
    await page.edit("selectAll");
    await enter(text);
    assert.equal(await value(), text);
    assert.equal(await page.run(() => document.querySelector(".complaint")), null);
  }

  await page.waitFor(".crumbs path");
  for (const field of ["said", "meant"]) {
    await page.focus(field);
    for (const first of ["Viel Spaß", "Große Grüße", "ﬁne"]) {
      await replaceAll(page.paste, first);
      await replaceAll(page.typeKeys, "Kein Problem");
      await replaceAll(page.paste, first);
      await replaceAll(page.paste, "Nein danke");
    }

    await replaceAll(page.typeKeys, "Viel Spaß");
    await page.edit(...Array(4).fill("moveLeftAndModifySelection"));
    await page.typeKeys("Glück");
    assert.equal(await value(), "Viel Glück");

    // Any stretch of any text is replaced just as a string's would be, and the caret follows.
    let text = "Viel Glück";
    for (let edits = 0; edits < 20; edits++) {
      const from = below(text.length + 1);
      const to = from + below(text.length - from + 1);
      const letters = drawnLetters();
      await page.edit(
        "moveToBeginningOfDocument",
        ...Array(from).fill("moveForward"),
        ...Array(to - from).fill("moveForwardAndModifySelection"),
      );
      await (below(2) ? page.paste : page.typeKeys)(letters);
      await page.typeKeys(".");
      text = `${text.slice(0, from)}${letters}.${text.slice(to)}`;
      assert.equal(await value(), text);
    }

    await replaceAll(page.paste, "Fine");
  }
});
