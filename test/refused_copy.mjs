#!/usr/bin/env node
// This has the browser refuse to copy a challenge, which a page test's tab never does.
import assert from "node:assert/strict";
import { setTimeout as sleep } from "node:timers/promises";
import { eventually, runTests } from "./support/chromium.mjs";
import { finishedGame } from "./support/games.mjs";

function refuseToCopy() {
  navigator.clipboard.writeText = () => Promise.reject(new DOMException("", "NotAllowedError"));
  document.execCommand = () => false;
}

await runTests(["--disable-gpu"], {
  async "if the browser won't copy, the link shows under the buttons, and stays"(tab) {
    const expectLink = async () => assert.equal(
      await tab.run(() => document.querySelector("#copied").innerText),
      `This browser wouldn't copy it. The link is ${tab.origin}/?wind=5`,
    );

    await tab.resume(finishedGame, "/?wind=5");
    await tab.run(refuseToCopy);
    await tab.click("Copy a challenge");
    await eventually(expectLink);
    await sleep(7000);
    await expectLink();
  },
});
