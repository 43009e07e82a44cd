#!/usr/bin/env node
// With forced colors on, as in a Windows contrast theme, the marks can be seen and told apart.
// A mark is measured by comparing pictures of the page with it and without it.
import { withTab } from "./support/chromium.mjs";

function setColors(tab, forced, scheme) {
  const features = { "forced-colors": forced, "prefers-color-scheme": scheme, "prefers-reduced-motion": "reduce" };
  return tab.send("Emulation.setEmulatedMedia", {
    features: Object.entries(features).map(([name, value]) => ({ name, value })),
  });
}

async function openSeason(tab, village, moves) {
  await tab.run(save => { localStorage.journal = save; }, JSON.stringify({ entries: [{ village, moves }] }));
  await tab.visit(`/?village=${village}`);
}

// For each match, the share of its box that it changes by at least this ratio of contrast.
async function ink(tab, selector, ratio = 3) {
  const picture = async () => (await tab.send("Page.captureScreenshot", { optimizeForSpeed: true })).data;
  const setHidden = hidden => tab.run((selector, hidden) => {
    for (const mark of document.querySelectorAll(selector)) {
      mark.style.visibility = hidden ? "hidden" : "";
      for (const child of mark.children) child.style.visibility = hidden ? "visible" : "";
    }
  }, selector, hidden);

  const shown = await picture();
  await setHidden(true);
  const hidden = await picture();
  await setHidden(false);
  return tab.run(compare, selector, ratio, [shown, hidden]);
}

// This runs in the page. Contrast is as WCAG defines it.
async function compare(selector, ratio, pictures) {
  const canvases = await Promise.all(pictures.map(async picture => {
    const image = new Image();
    image.src = `data:image/png;base64,${picture}`;
    await image.decode();
    const canvas = new OffscreenCanvas(image.width, image.height).getContext("2d");
    canvas.drawImage(image, 0, 0);
    return canvas;
  }));

  const linear = byte => byte <= 10 ? byte / 3294.6 : ((byte / 255 + 0.055) / 1.055) ** 2.4;
  const light = (bytes, at) =>
    0.05 + 0.2126 * linear(bytes[at]) + 0.7152 * linear(bytes[at + 1]) + 0.0722 * linear(bytes[at + 2]);
  return [...document.querySelectorAll(selector)].map(mark => {
    const box = mark.getBoundingClientRect();
    const [x, y, width, height] = [box.x, box.y, box.width, box.height].map(Math.round);
    if (width === 0 || height === 0) return 0;
    const [shown, hidden] = canvases.map(canvas => canvas.getImageData(x, y, width, height).data);
    let changed = 0;
    for (let at = 0; at < shown.length; at += 4) {
      const contrast = light(shown, at) / light(hidden, at);
      if (Math.max(contrast, 1 / contrast) >= ratio) changed++;
    }

    return changed / (width * height);
  });
}

function fail(message) {
  console.error(message);
  process.exitCode = 1;
}

const solid = share => share > 0.8;
const hatched = share => 0.1 < share && share < 0.5;
const seen = share => share > 0;
const hollow = share => share < 0.5;

async function expectLook(tab, scheme, selector, look) {
  const shares = await ink(tab, selector);
  if (shares.length === 0 || !shares.every(look)) {
    fail(`${scheme}: ${selector} isn't ${look.name}: ${[...new Set(shares.map(it => it.toFixed(2)))]}`);
  }
}

// This runs in the page. A mark is whatever is painted and has no words, outside the scenery and the
// controls. It gives each the name of its kind, and lists the kinds.
function findMarks() {
  for (const mark of document.querySelectorAll("[data-mark]")) delete mark.dataset.mark;
  const kinds = new Set();
  const part = document.querySelector("dialog") ?? document.querySelector("main");
  for (const element of part.querySelectorAll(":not(button, button *, input, svg *), .plot path")) {
    const style = getComputedStyle(element);
    const isPainted = style.backgroundImage !== "none" || style.backgroundColor !== "rgba(0, 0, 0, 0)"
      || style.borderTopStyle !== "none" || element.matches("path, progress");
    if (!isPainted || element.textContent !== "") continue;
    element.dataset.mark = element.classList[0]?.replace(/^ware-.*/, "") || element.parentElement.classList[0];
    kinds.add(element.dataset.mark);
  }

  return [...kinds];
}

// Whatever shows at all in the usual colors has to stand out in forced ones.
async function expectEveryMark(tab, scheme) {
  await setColors(tab, "none", scheme);
  const usual = new Map();
  for (const kind of await tab.run(findMarks)) usual.set(kind, await ink(tab, `[data-mark=${kind}]`, 1.05));
  if (usual.size === 0) fail(`${scheme}: no marks were found`);

  await setColors(tab, "active", scheme);
  for (const [kind, before] of usual) {
    const after = await ink(tab, `[data-mark=${kind}]`);
    const lost = before.filter((share, at) => seen(share) && !seen(after[at]));
    if (lost.length > 0) fail(`${scheme}: ${lost.length} of ${before.length} marks of the kind ${kind} can't be seen`);
  }
}

await withTab(async tab => {
  await tab.send("Emulation.setDeviceMetricsOverride", { width: 1280, height: 1000, deviceScaleFactor: 1, mobile: false });
  await tab.visit("/");
  for (const scheme of ["light", "dark"]) {
    await setColors(tab, "active", scheme);
    await openSeason(tab, 100001, [{ set_aside: "heron" }]);
    await expectLook(tab, scheme, "#row-badger .ware-zigzag .bar", solid);
    await expectLook(tab, scheme, ".aside #row-heron .bar", solid);
    await expectLook(tab, scheme, "#row-crow .ware-zigzag .dent", hatched);

    await openSeason(tab, 100001, [{ set_aside: "heron" }, "publish"]);
    await expectLook(tab, scheme, ".centuries .sample", seen);

    // The story starts at the founding, with every sample under the veil of the years to come.
    await tab.run(() => document.querySelector(".timeline input").focus());
    await tab.send("Input.dispatchKeyEvent", { type: "keyDown", key: "Home", windowsVirtualKeyCode: 36 });
    await tab.waitFor(".future[style*='100%']");
    await expectLook(tab, scheme, ".centuries .sample", seen);

    for (const village of [1, 100001]) {
      const moves = [{ set_aside: "heron" }, { dig: "elm" }, { dig: "fox" }];
      await openSeason(tab, village, moves);
      await expectEveryMark(tab, scheme);
      await expectLook(tab, scheme, ".cell:not(:has(.bar)) .dent, .key .dent", hatched);
      await expectLook(tab, scheme, ".swell path, .day.dug", hollow);

      // Hatching under a bar is as dark as the bar, and would be measured as gaps in it.
      await tab.run(() => document.querySelectorAll(".dent").forEach(dent => dent.remove()));
      await expectLook(tab, scheme, ".bar, .day.free", solid);

      await tab.run(() => document.querySelector(".masthead button").click());
      await tab.waitFor("dialog");
      await expectEveryMark(tab, scheme);

      await openSeason(tab, village, [...moves, "publish"]);
      await expectEveryMark(tab, scheme);
    }
  }
});
