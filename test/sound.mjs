#!/usr/bin/env node
// Plays the built page in Chromium, and listens to what reaches the speakers. No page test can hear.
import { spawn, spawnSync } from "node:child_process";
import fs from "node:fs";
import http from "node:http";
import os from "node:os";
import path from "node:path";
import { setTimeout as sleep } from "node:timers/promises";

const browserPath = [process.env.CHROME_PATH, "chromium", "google-chrome"]
  .find((name) => name && spawnSync(name, ["--version"]).status === 0);
if (!browserPath) {
  fs.writeFileSync(process.env.SKIP_FILE, "Chromium wasn't found.");
  process.exit(0);
}

// While this is set, it answers in the server's place.
let outage;
const dropped = (response) => response.destroy();
const unavailable = (response) => response.writeHead(503).end();

const server = http.createServer((request, response) => {
  if (outage) return outage(response);
  const name = request.url === "/" ? "index.html" : path.normalize(request.url);
  fs.readFile(path.join(process.env.SITE, name), (error, contents) => {
    const type = name.endsWith(".html") ? "text/html" : "text/javascript";
    response.writeHead(error ? 404 : 200, { "content-type": type }).end(contents);
  });
}).listen(0, "127.0.0.1");

const profile = fs.mkdtempSync(path.join(os.tmpdir(), "horn-"));
const browser = spawn(
  browserPath,
  [
    "--headless", "--no-sandbox", "--mute-audio", "--remote-debugging-pipe", `--user-data-dir=${profile}`,
    "--no-proxy-server", "--host-resolver-rules=MAP insecure.test 127.0.0.1",
  ],
  { stdio: ["ignore", "ignore", "ignore", "pipe", "pipe"], timeout: 120_000 },
);

// The DevTools protocol is JSON, with a zero byte after each message.
const waiting = new Map();
let unread = "", nextId = 1, sessionId;
browser.stdio[4].on("data", (bytes) => {
  const messages = (unread + bytes).split("\0");
  unread = messages.pop();
  for (const { id, result } of messages.map((text) => JSON.parse(text))) waiting.get(id)?.(result);
});

function send(method, params = {}) {
  browser.stdio[3].write(JSON.stringify({ id: nextId, method, params, sessionId }) + "\0");
  return new Promise((resolve) => waiting.set(nextId++, resolve));
}

// This runs in the page. `heard` gives the lowest strong frequency, or 0 for silence.
function tapTheSpeakers() {
  const connect = AudioNode.prototype.connect;
  AudioNode.prototype.connect = function (target) {
    const ear = connect.call(this, new AnalyserNode(this.context, { fftSize: 16384, smoothingTimeConstant: 0 }));
    window.heard = () => {
      const levels = new Float32Array(ear.frequencyBinCount);
      ear.getFloatFrequencyData(levels);
      const peak = levels.findIndex((level, i) => level > -50 && level > levels[i + 1]);
      return Math.max(0, peak) * this.context.sampleRate / ear.fftSize;
    };
    window.lowestEver = Infinity;
    setInterval(() => lowestEver = Math.min(lowestEver, heard() || Infinity), 50);
    return connect.call(this, target);
  };
}

async function waitFor(expression) {
  for (let tries = 0; tries < 300; tries++) {
    if ((await send("Runtime.evaluate", { expression }))?.result.value === true) return;
    await sleep(100);
  }
  throw new Error(`This never came true: ${expression}`);
}

const hear = (hertz) => waitFor(`Math.abs(heard() - ${hertz}) < 3`);
const click = (label) => send("Runtime.evaluate", {
  expression: `[...document.querySelectorAll("button")].find((it) => it.textContent === "${label}").click()`,
});
const see = (text) => waitFor(`document.body.textContent.includes("${text}")`);
const key = (type, code) => send("Input.dispatchKeyEvent", { type, code, key: code.at(-1).toLowerCase() });

// Where a note of the chart is, once it's been scrolled to.
async function placeOfNote() {
  const expression = `{
    const note = document.querySelector(".note:nth-child(7)");
    note.scrollIntoView({ block: "center" });
    const { x, y } = note.getBoundingClientRect();
    ({ x: x + 9, y: y + 9 });
  }`;
  return (await send("Runtime.evaluate", { expression, returnByValue: true })).result.value;
}

const mouse = async (type) => send("Input.dispatchMouseEvent", { type, button: "left", ...await placeOfNote() });
const finger = (type, ...touchPoints) => send("Input.dispatchTouchEvent", { type, touchPoints });

// Each way to begin a sound, and to end it.
const ways = [
  [() => key("keyDown", "KeyU"), () => key("keyUp", "KeyU")],
  [() => mouse("mousePressed"), () => mouse("mouseReleased")],
  [async () => finger("touchStart", await placeOfNote()), () => finger("touchEnd")],
  [() => click("Listen"), () => click("Stop")],
  [() => click("Play a call"), () => click("Stop")],
];

async function tapKey(code) {
  await key("keyDown", code);
  await key("keyUp", code);
}

// This loads the page afresh, with nothing saved and no sound yet.
async function visit(host = "127.0.0.1") {
  const origin = `http://${host}:${server.address().port}`;
  await send("Runtime.evaluate", { expression: "window.isOld = true" });
  await send("Storage.clearDataForOrigin", { origin, storageTypes: "local_storage" });
  await send("Page.navigate", { url: origin });
  await waitFor(`!window.isOld && document.querySelector(".pad") !== null`);
}

try {
  const { targetId } = await send("Target.createTarget", { url: "about:blank" });
  ({ sessionId } = await send("Target.attachToTarget", { targetId, flatten: true }));
  await send("Page.enable");
  await send("Page.addScriptToEvaluateOnNewDocument", { source: `(${tapTheSpeakers})()` });
  await visit();

  // The first horn's seventh note is 457 Hz, and its fourth is 261 Hz, or 231 with the valve down.
  await key("keyDown", "KeyU");
  await hear(457);
  await key("keyUp", "KeyU");
  await hear(0);
  await key("keyDown", "Digit1");
  await key("keyDown", "KeyR");
  await hear(231);
  await key("keyUp", "Digit1");
  await hear(261);

  // That's Clover's note, so she trots home and moos, an octave below it.
  await waitFor(`document.querySelector(".is-trotting") !== null`);
  await send("Runtime.evaluate", { expression: "lowestEver = Infinity" });
  await key("keyUp", "KeyR");
  await waitFor(`90 < lowestEver && lowestEver < 140`);

  // No page test has real workers, or keys that come and go within one frame.
  await click("Hunting horn");
  await click("Twinkle, Twinkle");
  await see("would leave none missing");
  await Promise.all([..."YYOOPPOIIY"].flatMap((it) => [key("keyDown", `Key${it}`), key("keyUp", `Key${it}`)]));
  await see("4 missing notes were skipped");
  await click("Fit this valve");
  await see("Nothing is missing");

  // Without that valve, Hot Cross Buns has a G4 of 394 Hz.
  await click("Hunting horn");
  await click("Hot Cross Buns");
  await click("Listen");
  await hear(394);

  // The connection is down when the sound is first needed, and then comes back.
  await visit("localhost");
  outage = dropped;
  await click("Happy Birthday");
  await key("keyDown", "KeyU");
  await waitFor(`document.querySelector(".toast") !== null`);
  await key("keyUp", "KeyU");
  outage = null;
  await key("keyDown", "KeyU");
  await hear(457);
  await key("keyUp", "KeyU");
  await see("sound couldn’t be loaded");
  await waitFor(`!document.body.textContent.includes("https")`);

  // However the sound fails to load, and however often, the page says so once, and whatever is
  // played next is heard.
  for (const fault of [dropped, unavailable]) {
    for (const [begin, end] of ways) {
      await visit();
      outage = fault;
      await click("Happy Birthday");
      for (const code of ["KeyQ", "KeyQ", "KeyQ"]) await tapKey(code).then(() => sleep(100));
      await see("sound couldn’t be loaded");
      await waitFor(`document.querySelectorAll(".toast").length === 1`);
      outage = null;
      await begin();
      await waitFor("heard() > 0");
      await end();
    }
  }

  // That includes a note that began before the failure was known.
  await visit();
  const stalled = new Promise((resolve) => outage = resolve);
  await tapKey("KeyQ");
  const response = await stalled;
  outage = null;
  await key("keyDown", "KeyU");
  unavailable(response);
  await hear(457);
  await key("keyUp", "KeyU");

  // If the browser knows that it's back, the sound is ready before the next note, however short.
  // Clover came home meanwhile, and it's too late for her moo.
  const setOffline = (offline) =>
    send("Network.emulateNetworkConditions", { offline, latency: 0, downloadThroughput: -1, uploadThroughput: -1 });
  await visit();
  await send("Network.enable");
  outage = dropped;
  await setOffline(true);
  await key("keyDown", "KeyR");
  await see("1 of 7 cows home");
  await key("keyUp", "KeyR");
  outage = null;
  await setOffline(false);
  await hear(0);
  await sleep(500);
  await waitFor("lowestEver === Infinity");
  await key("keyDown", "KeyU");
  await hear(457);
  await key("keyUp", "KeyU");

  await visit("insecure.test");
  await tapKey("KeyU");
  await see("It needs an https address");
} finally {
  browser.on("exit", () => fs.rm(profile, { recursive: true, force: true, maxRetries: 5 }, () => {}));
  browser.kill();
  server.close();
}
