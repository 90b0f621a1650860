#!/usr/bin/env node
// Looks at the page's pixels in the dark and the light high-contrast theme. It finds the words,
// marks and chosen buttons on each screen by itself, so one that's added later is looked at too.
// The map and the lesson's picture are left out, since a theme doesn't recolor them.
import assert from "node:assert/strict";
import { withSite } from "./support/browser.mjs";
import { Picture, contrast } from "./support/picture.mjs";

// These are WCAG's least contrasts.
const forWords = 4.5;
const forMarks = 3;

const named = (label) => `[aria-label='${label}']`;
const years = (count) => JSON.stringify({ moves: Array(count).fill("run_year") });

// Each has a saved game, and what's then pressed.
const screens = {
  "a planned line": [years(0), named("Alderby – Kingsmead")],
  "a wire under the pointer": [years(8), named("Heron Dam – Alderby"), named("Great pylons")],
  "a plan that loses": [years(8), named("Heron Dam"), named("Remove a dam turbine")],
  "a storm's night": [years(8), ".banner input", ".periods :last-child"],
  "the end": [years(30), "[role=tab]:last-child"],
  "the help": [years(0), named("How it works")],
  "a lost save": ["[nonsense"],
  "starting over": [years(1), named("New game")],
};

// This runs in the page. A mark is an icon, or any other element that has a size and holds nothing.
function survey() {
  const box = (thing) => thing.getBoundingClientRect().toJSON();
  const elements = [...(document.querySelector(":modal") ?? document.body).querySelectorAll("*")]
    .filter((each) => each.checkVisibility({ opacityProperty: true, visibilityProperty: true }))
    .filter((each) => box(each).width > 1 && box(each).height > 1)
    .filter((each) => !each.closest(".picture, .lesson svg, :disabled, [aria-disabled=true]"));

  const words = elements.flatMap((each) => [...each.childNodes])
    .filter((node) => node instanceof Text && /[\p{L}\d]/u.test(node.data))
    .map((node) => {
      const range = new Range();
      range.selectNode(node);
      return { text: node.data, box: box(range) };
    });

  const marks = elements
    .filter((each) => (each instanceof SVGElement ? each.matches("svg") : !each.innerHTML))
    .map((each) => {
      each.dataset.mark = each instanceof SVGElement ? "icon" : each.className || each.localName;
      return { kind: each.dataset.mark, box: box(each) };
    });

  const chosen = elements.filter((each) => each.matches("[aria-pressed=true], [aria-selected=true]"))
    .map((each) => ({
      text: each.textContent,
      box: box(each),
      others: [...each.parentElement.children].filter((other) => other !== each).map(box),
    }));

  return { words, marks, chosen };
}

function partlyFilledBars() {
  return [...(document.querySelector(":modal") ?? document).querySelectorAll("progress")]
    .filter((bar) => bar.position > 0.05 && bar.position < 0.95)
    .map((bar) => bar.getBoundingClientRect().toJSON());
}

// Bars overlap, so each kind of mark is pictured with the others hidden.
async function pictureOfOnly(tab, kind) {
  await tab.run((kind) => {
    for (const mark of document.querySelectorAll("[data-mark]")) {
      mark.style.visibility = mark.dataset.mark === kind ? "" : "hidden";
    }
  }, kind);
  return Picture.of(tab);
}

async function* faultsOnScreen(tab) {
  const { words, marks, chosen } = await tab.run(survey);
  assert.ok(words.length > 0);

  const whole = await Picture.of(tab);
  for (const { text, box } of words) {
    if (whole.contrastIn(box) < forWords) yield `"${text}" can't be read`;
  }

  const fill = (box) => whole.color(box.x + 4, box.y + box.height / 2);
  for (const { text, box, others } of chosen) {
    const isLike = (other) => contrast(fill(box), fill(other)) < forMarks;
    if (others.some(isLike)) yield `"${text}" doesn't look chosen`;
  }

  for (const bar of await tab.run(partlyFilledBars)) {
    const end = whole.color(bar.x + bar.width - 4, bar.y + bar.height / 2);
    if (contrast(fill(bar), end) < forMarks) yield "a progress bar doesn't show how full it is";
  }

  const bare = await pictureOfOnly(tab, null);
  const pictures = new Map();
  for (const { kind, box } of marks) {
    if (!pictures.has(kind)) pictures.set(kind, await pictureOfOnly(tab, kind));
    if (pictures.get(kind).contrastWith(bare, box) < forMarks) yield `a mark can't be seen: ${kind}`;
  }

  if ((await tab.boxes(":modal")).length === 0) yield* faultsInTimeline(tab, bare, pictures);
}

async function* faultsInTimeline(tab, bare, pictures) {
  const kinds = await tab.run(() => [...document.querySelectorAll(".legend span")].map((key) => key.className));
  const colors = new Set();
  for (const kind of kinds) {
    // A key's swatch comes before its word.
    const [key] = await tab.boxes(`.legend .${kind}`);
    const swatch = { ...key, x: key.x - 1, width: 11 };
    if (bare.contrastIn(swatch) < forMarks) yield `the legend has no swatch for ${kind}`;

    const color = String(bare.middle(swatch));
    if (colors.has(color)) yield `the legend's ${kind} looks like another`;
    colors.add(color);
    for (const bar of await tab.boxes(`.bars .${kind}`)) {
      if (bar.height < 4 || String(pictures.get(kind).middle(bar)) === color) continue;
      yield `the legend doesn't match the bars for ${kind}`;
    }
  }

  // This looks down through the top edge of a year's column, above any event's label.
  const isMarked = ({ x, y, width }) =>
    bare.contrastIn({ x: x + width / 2, y: y - 2, width: 1, height: 4 }) >= forMarks;
  const [shown] = await tab.boxes(".year.shown");
  if (!isMarked(shown)) yield "the year that's shown has no mark";
  if ((await tab.boxes(".year:not(.shown)")).some(isMarked)) yield "another year has a mark";
}

const faults = new Set();

await withSite((start) => start([], async (tab) => {
  await tab.send("Emulation.setDeviceMetricsOverride", {
    width: 1400, height: 1500, deviceScaleFactor: 1, mobile: false,
  });
  for (const theme of ["dark", "light"]) {
    await tab.send("Emulation.setEmulatedMedia", {
      features: [
        { name: "forced-colors", value: "active" },
        { name: "prefers-color-scheme", value: theme },
        { name: "prefers-reduced-motion", value: "reduce" },
      ],
    });
    for (const [screen, [save, ...presses]] of Object.entries(screens)) {
      await tab.openWithSave(save);
      await tab.run(() => document.head.append(Object.assign(document.createElement("style"), {
        textContent: "*, ::backdrop { animation: none !important; transition: none !important }",
      })));
      for (const target of presses) await tab.click(target);
      for await (const fault of faultsOnScreen(tab)) faults.add(`${theme}, ${screen}: ${fault}`);
    }
  }
}));

for (const fault of faults) console.log(fault);
assert.equal(faults.size, 0);
