#!/usr/bin/env node
// These crash the browser's graphics process, which wipes every canvas, as a driver's reset does.
import assert from "node:assert/strict";
import { eventually, runTests } from "./support/chromium.mjs";
import { finishedGame, finishedTrial, game } from "./support/games.mjs";

async function expectSameAfterReset(tab) {
  const before = await tab.settled();
  await tab.run(() => {
    window.restored = 0;
    document.addEventListener("contextrestored", () => window.restored++, true);
  });

  await tab.send("Browser.crashGpuProcess");
  await eventually(async () => assert.ok(await tab.run(() => window.restored), "nothing was reset"));
  await eventually(async () => assert.deepEqual(await tab.shown(), before));
}

// SwiftShader stands in for a graphics card, and the browser mustn't give up on it after a few resets.
const accelerated = ["--use-angle=swiftshader", "--ignore-gpu-blocklist", "--disable-gpu-process-crash-limit"];

await runTests(accelerated, {
  async "after a reset, the yard and its pin look as they did, and it earns the same"(tab) {
    await tab.resume(game(5, "guessing", []), "/?wind=5");
    await tab.pin(4.7, 14.5);
    await expectSameAfterReset(tab);
    await tab.click("Reveal the wind");
    assert.match((await tab.shown()).words, /This yard 100 of 100/);
  },

  async "after a reset at a game's end, all eight pictures come back"(tab) {
    await tab.resume(finishedGame, "/?wind=5");
    await expectSameAfterReset(tab);
  },

  async "on each other screen, every canvas is as it was after a reset, and after a second"(tab) {
    for (const saved of [null, game(5, "revealed", [1, 2]), finishedTrial]) {
      await tab.resume(saved, "/");
      await expectSameAfterReset(tab);
    }

    await expectSameAfterReset(tab);
  },
});
