#!/usr/bin/env node
// Learns a tune on the built page in Chromium. No page test has real workers, or keys that come and
// go within one frame.
import { test } from "node:test";
import { click, keyDown, keyUp, see, visit } from "./chromium.mjs";

async function chooseTwinkle() {
  await visit();
  await click("Hunting horn");
  await click("Twinkle, Twinkle");
  await see("would leave none missing");
}

test("each key moves the tune on, however quickly they come", async () => {
  await chooseTwinkle();
  await Promise.all([..."YYOOPPOIIY"].flatMap((it) => [keyDown(`Key${it}`), keyUp(`Key${it}`)]));
  await see("4 missing notes were skipped");
});

test("the valve that a worker finds leaves nothing missing", async () => {
  await chooseTwinkle();
  await click("Fit this valve");
  await see("Nothing is missing");
});
