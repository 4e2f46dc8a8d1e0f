#!/usr/bin/env node
// Copies a link in the built page, at an address where Chromium refuses the clipboard.
import assert from "node:assert/strict";
import { test } from "node:test";
import { click, evaluate, insecureHost, see, visit, waitFor } from "./chromium.mjs";

test("a link that can't be copied is in the address until the next change, and opens its horn", async () => {
  await visit(insecureHost);
  await click("Trumpet");
  await click("Copy link");
  await see("This browser wouldn’t copy the link, so it’s in the address bar.");
  const link = await evaluate("location.hash");
  await click("Trim 10 mm");
  await see("2,245 mm");
  await waitFor("the link to leave the address", "location.hash", (hash) => hash === "");

  await visit(insecureHost, link);
  await see("2,255 mm");
  const valves = await evaluate(`[...document.querySelectorAll(".adds")].map((it) => it.textContent)`);
  assert.deepEqual(valves, ["+300 mm", "+160 mm", "+480 mm"]);
});
