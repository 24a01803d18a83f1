#!/usr/bin/env node
// Opens the built site in Chromium with forced colors, which a page test can't turn on, and looks at
// the pixels: a "lacks" note has to have its stroke, and text has to be readable.
import { spawn, spawnSync } from "node:child_process";
import { once } from "node:events";
import fs from "node:fs";
import http from "node:http";
import os from "node:os";
import path from "node:path";

const { CHROME_PATH, SITE, SKIP_FILE } = process.env;
const pixelRatio = 3;

const chromium = [CHROME_PATH, "chromium", "chromium-browser", "google-chrome"].find(
  (name) => name && spawnSync(name, ["--version"]).status === 0,
);
if (!chromium) {
  fs.writeFileSync(SKIP_FILE, "Chromium wasn't found.");
  process.exit(0);
}

const server = http.createServer((request, response) => {
  const name = new URL(request.url, address).pathname.replace(/\/$/, "/index.html");
  const types = { ".html": "text/html", ".js": "text/javascript", ".svg": "image/svg+xml" };
  fs.readFile(path.join(SITE, name), (error, body) => {
    response.writeHead(error ? 404 : 200, { "content-type": types[path.extname(name)] ?? "" });
    response.end(body);
  });
});
await once(server.listen(0, "127.0.0.1"), "listening");
const address = `http://127.0.0.1:${server.address().port}`;

// Chromium's own sandbox doesn't work for root.
const profile = fs.mkdtempSync(path.join(os.tmpdir(), "contrast-"));
const flags = ["--headless", "--remote-debugging-pipe", `--user-data-dir=${profile}`];
const browser = spawn(chromium, process.getuid() === 0 ? [...flags, "--no-sandbox"] : flags, {
  stdio: ["ignore", "ignore", "ignore", "pipe", "pipe"],
});

let sessionId, lastId = 0, received = "";
browser.stdio[4].setEncoding("utf8").on("data", (text) => {
  const messages = (received + text).split("\0");
  received = messages.pop();
  for (const message of messages.map((it) => JSON.parse(it))) {
    browser.emit(`reply ${message.id}`, message);
  }
});

async function send(method, params = {}) {
  browser.stdio[3].write(JSON.stringify({ id: ++lastId, sessionId, method, params }) + "\0");
  const [reply] = await once(browser, `reply ${lastId}`, { signal: AbortSignal.timeout(120_000) });
  const problem = reply.error ?? reply.result.exceptionDetails;
  if (problem) throw new Error(`${method}: ${JSON.stringify(problem)}`);
  return reply.result;
}

async function inPage(work, ...values) {
  const expression = `(${work})(...${JSON.stringify(values)})`;
  const reply = await send("Runtime.evaluate", { expression, awaitPromise: true, returnByValue: true });
  return reply.result.value;
}

async function press(selector) {
  await inPage(async (selector) => {
    while (!document.querySelector(selector)) await new Promise(requestAnimationFrame);
    document.querySelector(selector).click();
    await new Promise(requestAnimationFrame);
  }, selector);
}

async function openCase(theme, width, height, moves) {
  const settings = { "forced-colors": "active", "prefers-color-scheme": theme, "prefers-reduced-motion": "reduce" };
  await send("Emulation.setEmulatedMedia", {
    features: Object.entries(settings).map(([name, value]) => ({ name, value })),
  });
  await send("Emulation.setDeviceMetricsOverride", { width, height, deviceScaleFactor: pixelRatio, mobile: false });
  await send("Page.navigate", { url: `${address}/icon.svg` });
  await inPage((save) => localStorage.setItem("casebook", JSON.stringify(save)), { moves: [[1, moves]] });
  await send("Page.navigate", { url: address });
}

// This runs in the page. It gives a line for each note or text that matches, and doesn't look right.
async function faultsIn(screenshot, pixelRatio, selector) {
  const picture = await createImageBitmap(new Blob([Uint8Array.from(atob(screenshot), (it) => it.charCodeAt(0))]));
  const canvas = new OffscreenCanvas(picture.width, picture.height).getContext("2d");
  canvas.drawImage(picture, 0, 0);
  const pixels = canvas.getImageData(0, 0, picture.width, picture.height).data;

  // These two are as WCAG defines them.
  const contrast = (one, other) => (Math.max(one, other) + 0.05) / (Math.min(one, other) + 0.05);
  function luminance(x, y) {
    const at = 4 * (Math.floor(y * pixelRatio) * picture.width + Math.floor(x * pixelRatio));
    const [red, green, blue] = [...pixels.subarray(at, at + 3)].map((level) =>
      level <= 10 ? level / 3294 : ((level / 255 + 0.055) / 1.055) ** 2.4,
    );
    return 0.2126 * red + 0.7152 * green + 0.0722 * blue;
  }

  // A stroke is a line from corner to corner, which stands out from what's beside it.
  function hasStroke(box) {
    const points = [0.1, 0.2, 0.3, 0.4, 0.5, 0.6, 0.7, 0.8, 0.9].filter((along) => {
      const [x, y] = [box.x + along * box.width, box.y + along * box.height];
      return [-1.6, 1.6].some((aside) => contrast(luminance(x, y), luminance(x + aside, y - aside)) >= 3);
    });
    return points.length >= 8;
  }

  // The darkest and the lightest pixels through the middle of a text are its ink and its background.
  function textContrast(box) {
    const levels = [];
    for (let y = box.top + box.height / 4; y < box.bottom - box.height / 4; y += 1 / pixelRatio) {
      for (let x = box.left; x < box.right; x += 1 / pixelRatio) levels.push(luminance(x, y));
    }
    levels.sort((one, other) => one - other);
    const level = (share) => levels[Math.floor(share * levels.length)];
    return contrast(level(0.03), level(0.97));
  }

  const faults = [];
  const shown = [...document.querySelectorAll(selector)].filter(
    (it) => it.checkVisibility({ opacityProperty: true }) && !it.closest(".sr-only, :disabled, [aria-disabled=true]"),
  );
  if (shown.length === 0) faults.push(`nothing shows for ${selector}`);
  for (const element of shown) {
    const place = element.closest("[aria-label]")?.ariaLabel;
    const isStruck = element.matches(".is-struck");
    if (element.matches(".sketch") && hasStroke(element.getBoundingClientRect()) !== isStruck) {
      faults.push(`${place}: ${isStruck ? "a “lacks” note has no stroke" : "another note has a stroke"}`);
    }
    for (const node of element.childNodes) {
      if (node.nodeType !== Node.TEXT_NODE || !/\w/.test(node.data)) continue;
      const range = new Range();
      range.selectNode(node);
      const ratio = textContrast(range.getClientRects()[0]);
      if (!(ratio >= 4.5)) faults.push(`${place}: “${node.data}” has a contrast of ${ratio.toFixed(1)}`);
    }
  }
  return faults;
}

async function expectClear(scene, selector) {
  const { data } = await send("Page.captureScreenshot");
  for (const fault of await inPage(faultsIn, data, pixelRatio, selector)) {
    console.log(`${scene}: ${fault}`);
    process.exitCode = 1;
  }
}

async function checkGus(theme) {
  const notes = [{ has: [2, "egg"] }, { lacks: [3, "egg"] }, { lacks: [6, "duck"] }];
  await openCase(theme, 1280, 800, [...notes.map((note) => ({ note })), { link: [6, 2] }]);
  await press("[aria-label=Gus]");
  for (const selector of [
    "[aria-label=Mabel] .sketch:not(.is-struck)", "[aria-label=Ada] .is-struck", "[aria-label=Gus] .is-struck",
    ".compartment .is-struck", "[aria-label=Gus] .shut", ".choices [aria-pressed=true]",
  ]) {
    await expectClear(theme, selector);
  }
  await press(".pencil");
  await expectClear(`${theme}, with the pencil`, ".guess .is-struck");
}

// Gus has a cable, a cross, an open hatch and a note on each other flaw, and Ada has the opposite
// notes. The windows are tall enough that nothing is hidden.
async function checkEverything(theme, width, height) {
  const flaws = "wires candle cookie button hanger spoon potato duck pickle egg".split(" ");
  const notes = flaws.flatMap((flaw, at) => [{ has: [at % 2 ? 6 : 3, flaw] }, { lacks: [at % 2 ? 3 : 6, flaw] }]);
  const opened = [[6, "belly"], [1, "head"], [1, "chest"]];
  await openCase(theme, width, height, [
    ...opened.map(([robot, hatch]) => ({ inspect: { robot, hatch } })),
    ...[...notes, { cross: [6, 1] }].map((note) => ({ note })),
    { link: [6, 2] },
    "ask_for_hint",
  ]);
  const presses = ["[aria-label=Lug]", "[aria-label=Gus]", ".pencil", "[aria-label^='Trace a pickle']", "[aria-label=Ada]"];
  for (const selector of presses) {
    await press(selector);
    await expectClear(`${theme}, ${width} wide, after ${selector}`, "main *");
  }

  // The robots that the history hasn't reached yet are meant to be faint.
  for (const selector of [".give-up", "dialog .primary", ".pedigree button"]) await press(selector);
  await expectClear(`${theme}, ${width} wide, in the theater`, "main :not(.is-unbuilt *)");
}

try {
  const { targetId } = await send("Target.createTarget", { url: "about:blank" });
  ({ sessionId } = await send("Target.attachToTarget", { targetId, flatten: true }));
  for (const theme of ["light", "dark"]) {
    await checkGus(theme);
    await checkEverything(theme, 1280, 800);
    await checkEverything(theme, 360, 1700);
  }
} finally {
  browser.kill();
  await once(browser, "close");
  server.close();
  fs.rmSync(profile, { recursive: true, force: true, maxRetries: 5 });
}
