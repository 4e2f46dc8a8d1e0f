#!/usr/bin/env node
// Plays the built page in Chromium, and listens to what reaches the speakers.
import { test } from "node:test";
import { click, count, evaluate, hear, keyDown, keyUp, visit, waitFor } from "./chromium.mjs";

// The first horn's seventh note is 457 Hz, and its fourth is 261 Hz, or 231 with the valve down.
test("a key sounds its note until it's let go, and a valve lowers it", async () => {
  await visit();
  await keyDown("KeyU");
  await hear(457);
  await keyUp("KeyU");
  await hear(0);
  await keyDown("Digit1");
  await keyDown("KeyR");
  await hear(231);
  await keyUp("Digit1");
  await hear(261);
  await keyUp("KeyR");
});

test("Clover trots home to her note, and moos an octave below it", async () => {
  await visit();
  await keyDown("KeyR");
  await hear(261);
  await count(".is-trotting", 1);
  await evaluate("lowestEver = Infinity");
  await keyUp("KeyR");
  await waitFor("a moo", "lowestEver", (hertz) => 90 < hertz && hertz < 140);
});

test("Listen sounds the G4 of Hot Cross Buns, even if the visit has had nothing but clicks", async () => {
  await visit();
  await click("Hunting horn");
  await click("Hot Cross Buns");
  await click("Listen", { userGesture: true });
  await hear(394);
});

test("the call sounds its C4, even if the visit has had nothing but a click", async () => {
  await visit();
  await click("Play a call", { userGesture: true });
  await hear(261);
});
