#!/usr/bin/env node
// These wipe every canvas and then restore it, as the browser does when it resets its graphics.
// With --crash, they really crash its graphics process, which takes much longer.
import assert from "node:assert/strict";
import { eventually, runTests } from "./support/chromium.mjs";
import { finishedGame, finishedTrial, game } from "./support/games.mjs";

const isReal = process.argv.includes("--crash");

// SwiftShader stands in for a graphics card, and the browser mustn't give up on it after a few resets.
const flags = isReal
  ? ["--use-angle=swiftshader", "--ignore-gpu-blocklist", "--disable-gpu-process-crash-limit"]
  : ["--disable-gpu"];

// SwiftShader doesn't always round a pixel's color the same way.
const leeway = isReal ? 1 : 0;

function imitateReset() {
  for (const canvas of document.querySelectorAll("canvas")) {
    canvas.dispatchEvent(new Event("contextlost"));
    canvas.getContext("2d").reset();
    canvas.dispatchEvent(new Event("contextrestored"));
  }
}

function sampleCanvases() {
  return [...document.querySelectorAll("canvas")].map((canvas) => {
    const pen = new OffscreenCanvas(100, 100).getContext("2d");
    pen.drawImage(canvas, 0, 0, 100, 100);
    return [...pen.getImageData(0, 0, 100, 100).data];
  });
}

async function expectSameAfterReset(tab) {
  const [{ words, buttons }, before] = [await tab.settled(), await tab.run(sampleCanvases)];
  await tab.run(() => {
    window.wasReset = false;
    document.addEventListener("contextrestored", () => window.wasReset = true, true);
  });

  await (isReal ? tab.send("Browser.crashGpuProcess") : tab.run(imitateReset));
  await eventually(async () => {
    assert.ok(await tab.run(() => window.wasReset), "nothing was reset");
    const [shown, after] = [await tab.shown(), await tab.run(sampleCanvases)];
    assert.deepEqual([shown.words, shown.buttons], [words, buttons]);
    for (const [index, picture] of before.entries()) {
      const isSame = picture.every((level, at) => Math.abs(level - after[index][at]) <= leeway);
      assert.ok(isSame, `canvas ${index + 1} has changed`);
    }
  });
}

await runTests(flags, {
  async "after a reset, the yard and its pin look as they did, and it earns the same"(tab) {
    await tab.resume(game(5, "guessing", []), "/?wind=5");
    await tab.pin(4.7, 14.5);
    await expectSameAfterReset(tab);
    await tab.click("Reveal the wind");
    assert.match((await tab.shown()).words, /This yard 100 of 100/);
  },

  async "after a reset at a game's end, all eight pictures come back"(tab) {
    await tab.resume(finishedGame, "/?wind=5");
    await expectSameAfterReset(tab);
  },

  async "on each other screen, every canvas is as it was after a reset, and after a second"(tab) {
    for (const saved of [null, game(5, "revealed", [1, 2]), finishedTrial]) {
      await tab.resume(saved, "/");
      await expectSameAfterReset(tab);
    }

    await expectSameAfterReset(tab);
  },
});
