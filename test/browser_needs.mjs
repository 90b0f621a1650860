#!/usr/bin/env node
// A browser that can't run the game is told what it needs, and no other is.
import assert from "node:assert/strict";
import { withSite } from "./support/browser.mjs";

const needs = (what) => `This game needs a recent browser with ${what} turned on.`;

// Notes whether the page says that at any moment, even while it loads.
function watchForTheSentence() {
  new MutationObserver(() => {
    window.wasTold ||= /needs a recent browser/.test(document.body?.innerText);
  }).observe(document, { subtree: true, childList: true, attributes: true });
}

await withSite(async (start) => {
  await start([], async (tab) => {
    await tab.open();
    await tab.run(() => localStorage.setItem("game", '{"moves":["run_year","run_year"]}'));
  });

  // The second has WebAssembly, but won't compile the solver, like one with no vector instructions.
  for (const flag of ["--jitless", "--wasm-max-module-size=16"]) {
    await start([`--js-flags=${flag}`], async (tab) => {
      await tab.open();
      assert.equal(await tab.text(), needs("WebAssembly"));
    });
  }

  await start([], async (tab) => {
    await tab.send("Emulation.setScriptExecutionDisabled", { value: true });
    await tab.open();
    assert.equal(await tab.text(), needs("JavaScript and WebAssembly"));
  });

  // Neither a slow connection nor some other error is blamed on the browser, and the save is whole.
  await start([], async (tab) => {
    await tab.send("Page.addScriptToEvaluateOnNewDocument", { source: `(${watchForTheSentence})()` });
    await tab.send("Network.enable");
    await tab.send("Network.emulateNetworkConditions", {
      offline: false, latency: 1500, downloadThroughput: -1, uploadThroughput: -1,
    });
    await tab.open();
    await tab.until(() => document.querySelector(".standing"));
    await tab.run(() => reportError(new Error("Something else went wrong.")));
    assert.match(await tab.text(), /Year\s+3 of 30/);
    assert.equal(await tab.run(() => window.wasTold), false);
  });
});
