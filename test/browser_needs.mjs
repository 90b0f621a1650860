#!/usr/bin/env node
// A browser that can't run the game is told what it needs, and no other is.
import assert from "node:assert/strict";
import { withSite } from "./support/browser.mjs";

async function expectYear3(tab) {
  await tab.until(() => document.querySelector(".standing"));
  assert.match(await tab.text(), /Year\s+3 of 30/);
  assert.doesNotMatch(await tab.text(), /needs a recent browser/);
}

await withSite(async (start) => {
  await start([], async (tab) => {
    await tab.open();
    await tab.run(() => localStorage.setItem("game", '{"moves":["run_year","run_year"]}'));
  });

  await start(["--js-flags=--jitless"], async (tab) => {
    await tab.open();
    assert.equal(await tab.text(), "This game needs a recent browser with WebAssembly turned on.");
  });

  await start([], async (tab) => {
    await tab.open();
    await expectYear3(tab);
  });
});
