#!/usr/bin/env node
// These go Back to a page that the browser has kept, after another page has changed the tab's game.
// A page test can't, since its tab loads the page afresh.
import assert from "node:assert/strict";
import { eventually, runTests } from "./support/chromium.mjs";
import { finishedGame, finishedTrial, game } from "./support/games.mjs";

// Takes some steps on another page, and comes Back to this very one.
async function awayAndBack(tab, steps) {
  const kept = await tab.run(() => performance.timeOrigin);
  await tab.visit("/?wind=6");
  await steps();
  await tab.leave(() => tab.run(() => history.back()));
  assert.equal(await tab.run(() => performance.timeOrigin), kept, "the browser didn't keep the page");
}

async function midLook(tab) {
  await tab.advance(2);
  return (await tab.shown()).pictures;
}

// Looks back at a finished game, begins another on another page, and returns to look at it again.
async function expectSameLookAfterBack(tab, start, wayBack) {
  await tab.resume(finishedGame, "/?wind=5");
  await tab.click("12 scraps, misread");
  let firstLook;
  await awayAndBack(tab, async () => {
    await tab.click(start);
    firstLook = await midLook(tab);
  });

  await tab.click(wayBack);
  await tab.click("Look again");
  assert.deepEqual(await midLook(tab), firstLook, "the second look isn't the first one");
}

// The reveal has these words and a way on, and is drawn as a new page draws it.
async function expectReveal(tab, words) {
  const revealed = await eventually(async () => {
    const shown = await tab.shown();
    assert.match(shown.words, words);
    assert.match(shown.buttons.at(-1), /^Next yard/);
    return shown;
  });

  await tab.visit("/");
  await eventually(async () => assert.deepEqual(await tab.shown(), revealed));
}

// What the kept page had saved, and what was then pressed on it. A look stays under way.
const pagesLeft = {
  "a look": [game(5, "guessing", [1]), "Look again"],
  "a game's end": [finishedGame, "30 scraps, misread"],
  "a trial's end": [finishedTrial, "Yard 13, step 1, misread"],
};

const gamesFound = {
  "a game's yard": game(6, "guessing", [1, 2]),
  "a trial's yard": game(21, "guessing", [2], [5, 4]),
  "a later reveal": game(5, "revealed", [1, 2, 0, 2]),
  "another game's end": game(6, "finished", [1, 2, 3, 1, 2, 0, 1, 1]),
};

// Whatever was left on it, the page is the same as a new one with this game, and so is its look.
async function expectAsNew(tab, found) {
  const look = async () => {
    if (found.stage !== "guessing") return;
    await tab.click("Look again");
    return midLook(tab);
  };

  await tab.resume(found, "/");
  const [fresh, freshLook] = [await tab.settled(), await look()];
  for (const [left, [saved, label]] of Object.entries(pagesLeft)) {
    await tab.resume(saved, "/");
    await tab.click(label);
    await awayAndBack(tab, () => tab.save(found));
    await eventually(async () => assert.deepEqual(await tab.shown(), fresh, `Back to ${left}`));
    assert.deepEqual(await look(), freshLook, `the look after Back to ${left}`);
  }
}

await runTests(["--disable-gpu"], {
  async "after Back, a game's look, marking and reveal are all of the yard that was left"(tab) {
    await expectSameLookAfterBack(tab, "Start watching", "Back to your game");
    await tab.click("counterclockwise");
    await tab.pin(16.2, 13.6);
    await tab.click("Reveal the wind");
    await expectReveal(tab, /400 scraps Dead center 1 Whirl A .* 100 of 100 .* Next yard: 240 scraps/i);
  },

  async "after Back, so are a trial's"(tab) {
    await expectSameLookAfterBack(tab, "Find your limit", "Back to your trial");
    await tab.click("Nothing spins here");
    await expectReveal(tab, /Yard 1 · Step 5 of 11 · 50 scraps .* This yard/i);
  },

  ...Object.fromEntries(Object.entries(gamesFound).map(([name, found]) => {
    return [`any page that's kept shows ${name} as a new page does`, (tab) => expectAsNew(tab, found)];
  })),
});
