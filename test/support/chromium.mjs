// Just enough to open the built site in Chromium, use it and look at its pixels.
import { spawn } from "node:child_process";
import { once } from "node:events";
import { existsSync, mkdtempSync, readFileSync } from "node:fs";
import { rm } from "node:fs/promises";
import { createServer } from "node:http";
import { tmpdir } from "node:os";
import { delimiter, extname, join } from "node:path";
import { inflateSync } from "node:zlib";

const { CHROME, CHROME_PATH, PATH, SITE, STET_NO_BROWSER_SANDBOX } = process.env;
const types = { ".html": "text/html", ".css": "text/css", ".js": "text/javascript" };
const timeLimitMs = 180_000;

// The page's two fields. This is for functions that are given to `run` or `look`.
export function fieldsIn(document) {
  const [said, meant] = document.querySelectorAll("input");
  return { said, meant };
}

export function withPage(steps) {
  return withBrowser([], async (send, url) => {
    const { targetId } = await send("Target.createTarget", { url: "about:blank" });
    const page = await attach(send, targetId);
    await page.open(url);
    await steps(page);
  });
}

// The steps are given a way to send DevTools commands, and the site's address.
export async function withBrowser(moreFlags, steps) {
  const server = serveSite();
  await once(server, "listening");
  const profile = mkdtempSync(join(tmpdir(), "basket-"));
  const flags = ["--headless", "--remote-debugging-pipe", `--user-data-dir=${profile}`, ...moreFlags];
  if (STET_NO_BROWSER_SANDBOX) flags.push("--no-sandbox");
  const stdio = ["ignore", "ignore", "ignore", "pipe", "pipe"];
  const browser = spawn(findChromium(), flags, { stdio, timeout: timeLimitMs });
  const ended = once(browser, "exit");
  try {
    await Promise.race([
      steps(connect(browser), `http://127.0.0.1:${server.address().port}/`),
      ended.then(() => Promise.reject(new Error("Chromium ended, or ran out of time"))),
    ]);
  } finally {
    browser.kill();
    await ended;
    server.close();

    // Chromium's helpers may still be writing. rmSync wouldn't look for new files when it retried.
    await rm(profile, { recursive: true, force: true, maxRetries: 10 });
  }
}

function findChromium() {
  const names = ["chromium", "chromium-browser", "google-chrome", "chrome-headless-shell"];
  const onPath = PATH.split(delimiter).flatMap((folder) => names.map((name) => join(folder, name)));
  const found = CHROME_PATH ?? CHROME ?? onPath.find(existsSync);
  if (!found) throw new Error("Chromium isn't on the PATH, and CHROME_PATH isn't set");
  return found;
}

function serveSite() {
  return createServer((request, response) => {
    const { pathname } = new URL(request.url, "http://127.0.0.1");
    const file = join(SITE, pathname === "/" ? "index.html" : pathname);
    if (!existsSync(file)) return response.writeHead(404).end();
    response.writeHead(200, { "content-type": types[extname(file)] ?? "application/octet-stream" });
    response.end(readFileSync(file));
  }).listen(0, "127.0.0.1");
}

// Returns a function that sends a DevTools command. Each message is JSON, and ends in a zero byte.
function connect(browser) {
  const waiting = [];
  let unread = "";
  browser.stdio[4].setEncoding("utf8").on("data", (text) => {
    const messages = (unread + text).split("\0");
    unread = messages.pop();
    for (const reply of messages.map((message) => JSON.parse(message))) waiting[reply.id]?.(reply);
  });

  return async (method, params, sessionId) => {
    browser.stdio[3].write(JSON.stringify({ id: waiting.length, method, params, sessionId }) + "\0");
    const { result, error } = await new Promise((resolve) => waiting.push(resolve));
    const problem = error ?? result.exceptionDetails;
    if (problem) throw new Error(`${method}: ${JSON.stringify(problem)}`);
    return result;
  };
}

export async function attach(sendToBrowser, targetId) {
  const { sessionId } = await sendToBrowser("Target.attachToTarget", { targetId, flatten: true });
  const send = (method, params) => sendToBrowser(method, params, sessionId);
  const detach = () => sendToBrowser("Target.detachFromTarget", { sessionId });

  async function open(url) {
    const device = { width: 1280, height: 900, deviceScaleFactor: 2, mobile: false };
    await send("Emulation.setDeviceMetricsOverride", device);
    await send("Emulation.setFocusEmulationEnabled", { enabled: true });
    await send("Page.navigate", { url });
  }

  // The function runs in the page, so it sees only its arguments and `fieldsIn`.
  async function run(code, ...values) {
    const expression = `((fieldsIn) => ${code})(${fieldsIn})(...${JSON.stringify(values)})`;
    const options = { expression, awaitPromise: true, returnByValue: true, userGesture: true };
    return (await send("Runtime.evaluate", options)).result.value;
  }

  async function waitFor(selector) {
    while (!(await run((it) => document.querySelector(it) !== null, selector))) {
      await new Promise((resolve) => setTimeout(resolve, 50));
    }
  }

  // The mark on the old page tells it from the new one.
  async function reload() {
    await run(() => document.body.classList.add("old"));
    await send("Page.reload");
    await waitFor("body:not(.old) .crumbs path");
  }

  // Runs the function in the page, and gives it a way to ask what color is painted at a place.
  async function look(code) {
    await run(keepPicture, (await send("Page.captureScreenshot")).data);
    return run(`() => (${code})(window.colorAt)`);
  }

  // Takes the visitor's settings as media features, such as { "forced-colors": "active" }.
  function prefer(settings) {
    const features = Object.entries(settings).map(([name, value]) => ({ name, value }));
    return send("Emulation.setEmulatedMedia", { features });
  }

  // Prints the page with the usual options, and returns the drawing commands in the PDF.
  async function print() {
    const pdf = Buffer.from((await send("Page.printToPDF")).data, "base64").toString("latin1");
    const streams = [...pdf.matchAll(/\/FlateDecode.*?stream\n(.*?)\nendstream/gs)];
    return streams.map(([, packed]) => inflateSync(Buffer.from(packed, "latin1"))).join("\n");
  }

  async function key(details) {
    await send("Input.dispatchKeyEvent", { type: "keyDown", ...details });
    await send("Input.dispatchKeyEvent", { type: "keyUp" });
  }

  async function typeKeys(text) {
    for (const letter of text) await key({ key: letter, text: letter });
  }

  // Does what editing keys do, by names such as "selectAll" that are the same on every system.
  const edit = (...commands) => key({ commands });

  async function paste(text) {
    await run((it) => navigator.clipboard.writeText(it), text);
    await edit("paste");
  }

  // Clicks the middle of an element, with "left", "middle" or "right".
  async function click(selector, { button = "left", withCtrl = false } = {}) {
    const box = await run((it) => document.querySelector(it).getBoundingClientRect().toJSON(), selector);
    const place = { x: box.x + box.width / 2, y: box.y + box.height / 2 };
    const details = { ...place, button, clickCount: 1, modifiers: withCtrl ? 2 : 0 };
    await send("Input.dispatchMouseEvent", { type: "mousePressed", ...details });
    await send("Input.dispatchMouseEvent", { type: "mouseReleased", ...details });
  }

  // A field is "said" or "meant".
  const focus = (field) => run((it) => fieldsIn(document)[it].focus(), field);

  async function typeOver(field, text) {
    await run((it) => fieldsIn(document)[it].select(), field);
    await send("Input.insertText", { text });
  }

  return {
    open, detach, run, waitFor, reload, look, prefer, print,
    click, focus, typeOver, typeKeys, edit, paste,
  };
}

async function keepPicture(base64) {
  const bytes = Uint8Array.from(atob(base64), (letter) => letter.charCodeAt(0));
  const picture = await createImageBitmap(new Blob([bytes]));
  const pen = new OffscreenCanvas(picture.width, picture.height).getContext("2d");
  pen.drawImage(picture, 0, 0);
  const { data, width } = pen.getImageData(0, 0, picture.width, picture.height);
  window.colorAt = (x, y) => {
    const at = 4 * (Math.floor(y * devicePixelRatio) * width + Math.floor(x * devicePixelRatio));
    return { red: data[at], green: data[at + 1], blue: data[at + 2] };
  };
}
