// Serves the built page and drives it in Chromium, for the scripts beside this file. They check what
// no page test can, such as what reaches the speakers.
import { spawn, spawnSync } from "node:child_process";
import fs from "node:fs";
import http from "node:http";
import os from "node:os";
import path from "node:path";
import { after } from "node:test";
import { setTimeout as sleep } from "node:timers/promises";

const browserPath = [process.env.CHROME_PATH, "chromium", "google-chrome"]
  .find((name) => name && spawnSync(name, ["--version"]).status === 0);
if (!browserPath) {
  fs.writeFileSync(process.env.SKIP_FILE, "Chromium wasn't found.");
  process.exit(0);
}

// While there's an outage, it answers in the server's place.
let outage;
export function startOutage(answer) { outage = answer; }
export function endOutage() { outage = null; }

const server = http.createServer((request, response) => {
  if (outage) return outage(response);
  const name = request.url === "/" ? "index.html" : path.normalize(request.url);
  fs.readFile(path.join(process.env.SITE, name), (error, contents) => {
    const type = name.endsWith(".html") ? "text/html" : "text/javascript";
    response.writeHead(error ? 404 : 200, { "content-type": type }).end(contents);
  });
}).listen(0, "127.0.0.1");

// A page that's served from here has no https, and isn't on localhost.
export const insecureHost = "insecure.test";

const profile = fs.mkdtempSync(path.join(os.tmpdir(), "horn-"));
const browser = spawn(
  browserPath,
  [
    "--headless", "--no-sandbox", "--mute-audio", "--remote-debugging-pipe", `--user-data-dir=${profile}`,
    "--no-proxy-server", `--host-resolver-rules=MAP ${insecureHost} 127.0.0.1`,
  ],
  { stdio: ["ignore", "ignore", "ignore", "pipe", "pipe"], timeout: 120_000 },
);

after(() => {
  browser.kill();
  server.close();
});

// The DevTools protocol is JSON, with a zero byte after each message.
const waiting = new Map();
let unread = "", nextId = 1, sessionId, isClosed = false;
browser.stdio[4].on("data", (bytes) => {
  const messages = (unread + bytes).split("\0");
  unread = messages.pop();
  for (const { id, result } of messages.map((text) => JSON.parse(text))) waiting.get(id)?.resolve(result);
});

browser.on("exit", () => {
  isClosed = true;
  for (const { reject } of waiting.values()) reject(new Error("Chromium has closed."));
  fs.rm(profile, { recursive: true, force: true, maxRetries: 5 }, () => {});
});

async function send(method, params = {}) {
  if (isClosed) throw new Error("Chromium has closed.");
  browser.stdio[3].write(JSON.stringify({ id: nextId, method, params, sessionId }) + "\0");
  return new Promise((resolve, reject) => waiting.set(nextId++, { resolve, reject }));
}

export async function evaluate(expression) {
  return (await send("Runtime.evaluate", { expression, returnByValue: true }))?.result.value;
}

// Reads an expression in the page until its value is right. A failure says what was `wanted`.
export async function waitFor(wanted, expression, isRight = (value) => value === true) {
  let value;
  for (let tries = 0; tries < 300; tries++) {
    value = await evaluate(expression);
    if (isRight(value)) return;
    await sleep(100);
  }
  throw new Error(`Waited for ${wanted}, but ${expression} was ${value}.`);
}

// This runs in the page. `heard` gives the lowest strong frequency, or 0 for silence, and
// `lowestEver` is the lowest that it has given.
function tapTheSpeakers() {
  const connect = AudioNode.prototype.connect;
  AudioNode.prototype.connect = function (target) {
    const ear = connect.call(this, new AnalyserNode(this.context, { fftSize: 16384, smoothingTimeConstant: 0 }));
    window.heard = () => {
      const levels = new Float32Array(ear.frequencyBinCount);
      ear.getFloatFrequencyData(levels);
      const peak = levels.findIndex((level, i) => level > -50 && level > levels[i + 1]);
      return Math.max(0, peak) * this.context.sampleRate / ear.fftSize;
    };
    window.lowestEver = Infinity;
    setInterval(() => lowestEver = Math.min(lowestEver, heard() || Infinity), 50);
    return connect.call(this, target);
  };
}

export const hear = (hertz) => waitFor(`${hertz} Hz`, "heard()", (value) => Math.abs(value - hertz) < 3);
export const hearAnything = () => waitFor("any sound", "heard()", (value) => value > 0);
export const see = (text) => waitFor(`“${text}”`, `document.body.textContent.includes("${text}")`);
export const count = (selector, expected) =>
  waitFor(`${expected} of ${selector}`, `document.querySelectorAll("${selector}").length`, (it) => it === expected);

// This clicks as a screen reader does, with no press of a pointer or a key. The browser only takes it
// for a person's if `userGesture` is set.
export async function click(label, { userGesture = false } = {}) {
  const expression = `[...document.querySelectorAll("button")].find((it) => it.textContent === "${label}").click()`;
  const { exceptionDetails } = await send("Runtime.evaluate", { expression, userGesture });
  if (exceptionDetails) throw new Error(`There's no “${label}” to click.`);
}

const key = (type, code) => send("Input.dispatchKeyEvent", { type, code, key: code.at(-1).toLowerCase() });
export const keyDown = (code) => key("keyDown", code);
export const keyUp = (code) => key("keyUp", code);

export async function tapKey(code) {
  await keyDown(code);
  await keyUp(code);
}

// A place just inside an element, once it's been scrolled to.
const placeOf = (selector) => evaluate(`{
  const element = document.querySelector("${selector}");
  element.scrollIntoView({ block: "center" });
  const { x, y } = element.getBoundingClientRect();
  ({ x: x + 9, y: y + 9 });
}`);

const mouse = async (type, selector) =>
  send("Input.dispatchMouseEvent", { type, button: "left", ...await placeOf(selector) });
export const mouseDown = (selector) => mouse("mousePressed", selector);
export const mouseUp = (selector) => mouse("mouseReleased", selector);

const finger = (type, ...touchPoints) => send("Input.dispatchTouchEvent", { type, touchPoints });
export const fingerDown = async (selector) => finger("touchStart", await placeOf(selector));
export const fingerUp = () => finger("touchEnd");

// Unlike an outage, this is something that the browser knows about.
export async function setOffline(offline) {
  await send("Network.enable");
  await send("Network.emulateNetworkConditions", { offline, latency: 0, downloadThroughput: -1, uploadThroughput: -1 });
}

// This loads the page afresh, with nothing saved and no sound yet.
export async function visit(host = "127.0.0.1", fragment = "") {
  const origin = `http://${host}:${server.address().port}`;
  endOutage();
  await send("Page.navigate", { url: "about:blank" });
  await waitFor("the last page to go", `document.querySelector(".pad") === null`);
  await send("Storage.clearDataForOrigin", { origin, storageTypes: "local_storage" });
  await send("Page.navigate", { url: origin + fragment });
  await waitFor("the page to load", `document.querySelector(".pad") !== null`);
}

const { targetId } = await send("Target.createTarget", { url: "about:blank" });
({ sessionId } = await send("Target.attachToTarget", { targetId, flatten: true }));
await send("Page.enable");
await send("Page.addScriptToEvaluateOnNewDocument", { source: `(${tapTheSpeakers})()` });
