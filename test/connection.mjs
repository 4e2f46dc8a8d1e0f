#!/usr/bin/env node
// Fails the sound's load in the built page, and listens for it to come back.
import { test } from "node:test";
import { setTimeout as sleep } from "node:timers/promises";
import {
  click, count, endOutage, fingerDown, fingerUp, hear, hearAnything, insecureHost, keyDown, keyUp, mouseDown,
  mouseUp, see, setOffline, startOutage, tapKey, visit, waitFor,
} from "./chromium.mjs";

const dropped = (response) => response.destroy();
const unavailable = (response) => response.writeHead(503).end();
const faults = { "a dropped request": dropped, "an error from the server": unavailable };

// The first horn's seventh note, which is 457 Hz, and is also on the U key.
const note = ".note:nth-child(7)";

// Each way to begin a sound, and to end it.
const ways = {
  "a key": [() => keyDown("KeyU"), () => keyUp("KeyU")],
  "the mouse": [() => mouseDown(note), () => mouseUp(note)],
  "a finger": [() => fingerDown(note), () => fingerUp()],
  "Listen": [() => click("Listen"), () => click("Stop")],
  "the call": [() => click("Play a call"), () => click("Stop")],
};

async function playAndHearNote() {
  await keyDown("KeyU");
  await hear(457);
  await keyUp("KeyU");
}

test("on localhost, a lost connection isn't blamed on https, and the next note is heard", async () => {
  await visit("localhost");
  startOutage(dropped);
  await click("Happy Birthday");
  await keyDown("KeyU");
  await count(".toast", 1);
  await keyUp("KeyU");
  endOutage();
  await playAndHearNote();
  await see("sound couldn’t be loaded");
  await waitFor("no mention of https", `!document.body.textContent.includes("https")`);
});

for (const [cause, fault] of Object.entries(faults)) {
  for (const [way, [begin, end]] of Object.entries(ways)) {
    test(`after ${cause} for three notes, there's one notice, and ${way} is heard`, async () => {
      await visit();
      startOutage(fault);
      await click("Happy Birthday");
      for (const code of ["KeyQ", "KeyQ", "KeyQ"]) await tapKey(code).then(() => sleep(100));
      await see("sound couldn’t be loaded");
      await count(".toast", 1);
      endOutage();
      await begin();
      await hearAnything();
      await end();
    });
  }
}

test("a note is heard though it began before the failure was known", async () => {
  await visit();
  const stalled = new Promise(startOutage);
  await tapKey("KeyQ");
  const response = await stalled;
  endOutage();
  await keyDown("KeyU");
  unavailable(response);
  await hear(457);
  await keyUp("KeyU");
});

test("back online, the sound is ready before the next note, and a missed moo isn't played", async (t) => {
  await visit();
  startOutage(dropped);
  await setOffline(true);
  t.after(() => setOffline(false));
  await keyDown("KeyR");
  await see("1 of 7 cows home");
  await keyUp("KeyR");
  endOutage();
  await setOffline(false);
  await hear(0);
  await sleep(500);
  await waitFor("silence all along", "lowestEver === Infinity");
  await playAndHearNote();
});

test("on an insecure address, the page says that its sound needs https", async () => {
  await visit(insecureHost);
  await tapKey("KeyU");
  await see("It needs an https address");
});
