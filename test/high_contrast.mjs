#!/usr/bin/env node
// Looks at the page's pixels in the dark and the light high-contrast theme.
import assert from "node:assert/strict";
import { withSite } from "./support/browser.mjs";
import { Picture } from "./support/picture.mjs";

// These are WCAG's least contrasts.
const forWords = 4.5;
const forMarks = 3;

const faults = [];

await withSite((start) => start([], async (tab) => {
  await tab.send("Emulation.setDeviceMetricsOverride", {
    width: 1400, height: 1500, deviceScaleFactor: 1, mobile: false,
  });
  for (const theme of ["dark", "light"]) {
    await tab.send("Emulation.setEmulatedMedia", {
      features: [
        { name: "forced-colors", value: "active" },
        { name: "prefers-color-scheme", value: theme },
        { name: "prefers-reduced-motion", value: "reduce" },
      ],
    });
    await tab.openWithSave("{}");
    await tab.click("[aria-label='Alderby – Kingsmead']");

    const picture = await Picture.of(tab);
    const [name] = await tab.boxes(".wires [aria-pressed='true'] .price + span");
    if (picture.contrastIn(name) < forWords) faults.push(`${theme}: "Timber poles" can't be read`);
    const [bars] = await tab.boxes("[data-year='30'] .bars");
    if (picture.contrastIn(bars) < forMarks) faults.push(`${theme}: year 30 has no bars`);
  }
}));

assert.deepEqual(faults, []);
