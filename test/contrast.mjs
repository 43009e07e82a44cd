#!/usr/bin/env node
// With forced colors on, as in a Windows contrast theme, the marks can be seen and told apart.
// A mark is measured by comparing pictures of the page with it and without it.
import { withTab } from "./support/chromium.mjs";

function setColors(tab, forced, scheme) {
  const features = { "forced-colors": forced, "prefers-color-scheme": scheme, "prefers-reduced-motion": "reduce" };
  return tab.send("Emulation.setEmulatedMedia", {
    features: Object.entries(features).map(([name, value]) => ({ name, value })),
  });
}

async function openSeason(tab, village, moves) {
  await tab.run(save => { localStorage.journal = save; }, JSON.stringify({ entries: [{ village, moves }] }));
  await tab.visit(`/?village=${village}`);
}

// For each match, the share of its box that it changes by at least this ratio of contrast.
async function ink(tab, selector, ratio = 3) {
  const picture = async () => (await tab.send("Page.captureScreenshot", { optimizeForSpeed: true })).data;
  const setHidden = hidden => tab.run((selector, hidden) => {
    for (const mark of document.querySelectorAll(selector)) {
      mark.style.visibility = hidden ? "hidden" : "";
      for (const child of mark.children) child.style.visibility = hidden ? "visible" : "";
    }
  }, selector, hidden);

  const shown = await picture();
  await setHidden(true);
  const hidden = await picture();
  await setHidden(false);
  return tab.run(compare, selector, ratio, [shown, hidden]);
}

// This runs in the page. Contrast is as WCAG defines it.
async function compare(selector, ratio, pictures) {
  const canvases = await Promise.all(pictures.map(async picture => {
    const image = new Image();
    image.src = `data:image/png;base64,${picture}`;
    await image.decode();
    const canvas = new OffscreenCanvas(image.width, image.height).getContext("2d");
    canvas.drawImage(image, 0, 0);
    return canvas;
  }));

  const linear = byte => byte <= 10 ? byte / 3294.6 : ((byte / 255 + 0.055) / 1.055) ** 2.4;
  const light = (bytes, at) =>
    0.05 + 0.2126 * linear(bytes[at]) + 0.7152 * linear(bytes[at + 1]) + 0.0722 * linear(bytes[at + 2]);
  return [...document.querySelectorAll(selector)].map(mark => {
    const box = mark.getBoundingClientRect();
    const [x, y, width, height] = [box.x, box.y, box.width, box.height].map(Math.round);
    if (width === 0 || height === 0) return 0;
    const [shown, hidden] = canvases.map(canvas => canvas.getImageData(x, y, width, height).data);
    let changed = 0;
    for (let at = 0; at < shown.length; at += 4) {
      const contrast = light(shown, at) / light(hidden, at);
      if (Math.max(contrast, 1 / contrast) >= ratio) changed++;
    }

    return changed / (width * height);
  });
}

function fail(message) {
  console.error(message);
  process.exitCode = 1;
}

const solid = share => share > 0.8;
const hatched = share => 0.1 < share && share < 0.5;
const seen = share => share > 0;

async function expectLook(tab, scheme, selector, look) {
  const shares = await ink(tab, selector);
  if (shares.length === 0 || !shares.every(look)) {
    fail(`${scheme}: ${selector} isn't ${look.name}: ${[...new Set(shares.map(it => it.toFixed(2)))]}`);
  }
}

await withTab(async tab => {
  await tab.send("Emulation.setDeviceMetricsOverride", { width: 1280, height: 1000, deviceScaleFactor: 1, mobile: false });
  await tab.visit("/");
  for (const scheme of ["light", "dark"]) {
    await setColors(tab, "active", scheme);
    await openSeason(tab, 100001, [{ set_aside: "heron" }]);
    await expectLook(tab, scheme, "#row-badger .ware-zigzag .bar", solid);
    await expectLook(tab, scheme, ".aside #row-heron .bar", solid);
    await expectLook(tab, scheme, "#row-crow .ware-zigzag .dent", hatched);

    await openSeason(tab, 100001, [{ set_aside: "heron" }, "publish"]);
    await expectLook(tab, scheme, ".centuries .sample", seen);
  }
});
