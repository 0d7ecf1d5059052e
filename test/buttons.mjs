#!/usr/bin/env node
// Only the mouse's main button paints. A page test can't drag with the others.
import assert from "node:assert/strict";
import { setTimeout as sleep } from "node:timers/promises";
import { withSite, withTab } from "./support/chromium.mjs";

const lineCount = `document.querySelectorAll(".stripe").length`;
const isUndoOff = `document.querySelector("[aria-label=Undo]").disabled`;

async function dragWithEachButton(tab) {
  await tab.click("New");
  await tab.click("Bare floor");
  await tab.until(`${lineCount} === 0`);

  for (const button of ["right", "middle"]) {
    await tab.drag([[2000, 2000], [5000, 2000]], button);
    await sleep(500);
    assert.deepEqual(await tab.read(`[${lineCount}, ${isUndoOff}]`), [0, true], button);
  }

  // The same drag does paint, with the main button.
  await tab.drag([[2000, 2000], [5000, 2000]]);
  await tab.until(`${lineCount} === 1 && !${isUndoOff}`);
}

await withSite(process.env.SITE, (address) => withTab(address, dragWithEachButton));
