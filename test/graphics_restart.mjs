#!/usr/bin/env node
// A browser wipes a page's canvases when its graphics restart, and then gives them back blank.
import assert from "node:assert";
import { setTimeout as sleep } from "node:timers/promises";
import { withTab } from "./chromium.mjs";

// With these, canvases live in the graphics process even on a machine that has no GPU.
const flags = [
  "--enable-gpu",
  "--use-angle=swiftshader",
  "--enable-unsafe-swiftshader",
  "--ignore-gpu-blocklist",
  "--enable-gpu-rasterization",
];

const [width, height, horizon] = [1200, 750, 310];
const redPaint = "194,55,46,255";

// The colors that the canvas has at these places on the sheet.
function colorsAt(tab, places) {
  return tab.run((places, width) => {
    const canvas = document.querySelector("canvas");
    if (!canvas) return [];
    const copy = new OffscreenCanvas(canvas.width, canvas.height);
    const pen = copy.getContext("2d", { willReadFrequently: true });
    pen.drawImage(canvas, 0, 0);
    const scale = canvas.width / width;
    return places.map(([x, y]) => pen.getImageData(x * scale, y * scale, 1, 1).data.join());
  }, places, width);
}

function gridDownTo(bottom) {
  const places = [];
  for (let y = 5; y < bottom; y += 20) for (let x = 5; x < width; x += 20) places.push([x, y]);
  return places;
}

async function until(what, isTrue) {
  const deadline = Date.now() + 60_000;
  while (!(await isTrue())) {
    assert(Date.now() < deadline, `It never came true that ${what}.`);
    await sleep(200);
  }
}

function untilShows(tab, what, places, colors) {
  return until(what, async () => String(await colorsAt(tab, places)) === String(colors));
}

// The page holds the water still for someone who prefers less motion.
async function openSample(tab, isStill) {
  const motion = { name: "prefers-reduced-motion", value: isStill ? "reduce" : "no-preference" };
  const screen = { width: 1280, height: 800, deviceScaleFactor: 2, mobile: false };
  await tab.send("Emulation.setEmulatedMedia", { features: [motion] });
  await tab.send("Emulation.setDeviceMetricsOverride", screen);
  await tab.send("Page.navigate", { url: tab.address });
  const sky = async () => (await colorsAt(tab, [[5, 5]]))[0];
  await until("the sample shows", async () => (await sky())?.endsWith(",255"));

  // With these flags, a page's first painting is 1 in 255 off its later ones, even with no restart.
  for (const light of ["Night", "Sunset"]) {
    const before = await sky();
    await tab.run((light) => {
      [...document.querySelectorAll("button")].find((it) => it.innerText === light).click();
    }, light);

    await until(`it's ${light}`, async () => (await sky()) !== before);
  }
}

async function restartGraphics(tab) {
  await tab.run(() => {
    document.querySelector("canvas").oncontextrestored = () => (window.isBack = true);
  });

  await tab.toBrowser("Browser.crashGpuProcess");
  await until("the browser gives the canvas back", () => tab.run(() => window.isBack));
}

async function drawLine(tab, from, to) {
  const box = await tab.run(() => {
    return document.querySelector("canvas").getBoundingClientRect().toJSON();
  });

  const steps = [["mousePressed", from], ["mouseMoved", to], ["mouseReleased", to]];
  for (const [type, [x, y]] of steps) {
    const place = { x: box.x + (x * box.width) / width, y: box.y + (y * box.height) / height };
    await tab.send("Input.dispatchMouseEvent", { type, ...place, button: "left", clickCount: 1 });
  }
}

for (const isStill of [true, false]) {
  await withTab(flags, async (tab) => {
    await openSample(tab, isStill);

    // Of moving water, only the quay stays the same.
    const places = isStill ? gridDownTo(height) : [...gridDownTo(horizon), [1100, 570]];
    const before = await colorsAt(tab, places);
    await restartGraphics(tab);
    await untilShows(tab, "the picture is as it was", places, before);
    await drawLine(tab, [900, 600], [900, 700]);
    await untilShows(tab, "a line shows under the pointer", [[900, 650]], [redPaint]);
  });
}

// The browser gives each canvas back in its own time, so any of them may be the last. What was
// painted from it until then is blank too, which is why this also clears the one that shows.
await withTab([], async (tab) => {
  await tab.send("Page.enable");
  await tab.send("Page.addScriptToEvaluateOnNewDocument", { source: `(${listPens})()` });
  await openSample(tab, true);
  const places = gridDownTo(height);
  const before = await colorsAt(tab, places);
  const count = await tab.run(() => window.pens.length);
  assert(count > 1, "The page's canvases weren't found.");
  for (let i = 0; i < count; i++) {
    await tab.run((i) => {
      const shown = window.pens.find((pen) => pen.canvas.isConnected);
      shown.clearRect(0, 0, 1e4, 1e4);
      window.pens[i].reset();
      window.pens[i].canvas.dispatchEvent(new Event("contextrestored"));
    }, i);

    await untilShows(tab, `the picture is back after canvas ${i}`, places, before);
  }
});

// This runs in the page, and notes every canvas that's drawn on, including any that's added later.
function listPens() {
  const getContext = HTMLCanvasElement.prototype.getContext;
  window.pens = [];
  HTMLCanvasElement.prototype.getContext = function (...options) {
    const pen = getContext.apply(this, options);
    window.pens.push(pen);
    return pen;
  };
}
