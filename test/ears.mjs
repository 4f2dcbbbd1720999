#!/usr/bin/env node
// Plays the built page with its real speaker and narrator, and measures the samples that it makes.
// The page tests put fakes in their place. To run just this:
//     stet build && SITE=site/tmp/site test/ears.mjs
import assert from "node:assert/strict";
import { after, test } from "node:test";
import { startChromium } from "./chromium.mjs";
import { Recording } from "./recording.mjs";
import { setUpStudio } from "./studio.mjs";

const beat = 450;
const firstLine = [[0, 700], [900, 980], [1350, 1430]];

const chromium = await startChromium(process.env.SITE);
after(() => chromium.stop());

// Opens the page for one test. The result has the studio's methods, and a player's.
async function openGame(t, setUp = {}) {
  const tab = await chromium.openTab(`(${setUpStudio})(${JSON.stringify(setUp)})`);
  t.after(() => tab.close());
  const game = {};
  for (const name of await tab.evaluate("Object.keys(studio)")) {
    game[name] = (...args) => tab.evaluate(`studio.${name}(...${JSON.stringify(args)})`);
  }

  game.heading = () => game.textOf(".prompt h2");
  game.listen = async (from, to) => new Recording(await game.record(from, to));

  // Taps the key, and returns when the line will start, which is four beats after the first clap.
  game.countIn = async () => {
    const from = Math.max(await game.now(), 0);
    await game.input("keydown");
    await game.input("keyup");
    return (await game.listen(from, from + 1000)).firstSound() + 4 * beat;
  };

  game.begin = async (lesson) => {
    await game.click(lesson);
    return game.countIn();
  };

  game.play = async (start, presses, { by = "key", lag = 0 } = {}) => {
    for (const [from, to] of presses) {
      await game.input(`${by}down`, start + from, lag);
      await game.input(`${by}up`, start + to, lag);
    }
  };

  await game.untilDrawn();
  return game;
}

for (const [device, setUp, by] of [
  ["with no latency", {}, "key"],
  ["by the output's time stamp", { latency: 240 }, "key"],
  ["by the browser's latencies", { latency: 240, hasTimestamp: false }, "key"],
  ["for a finger", { latency: 240 }, "pointer"],
]) {
  test(`a press is timed against the sound that is heard, ${device}`, async (t) => {
    const game = await openGame(t, setUp);
    let start = await game.begin("Line 1");

    // A press may be 150 ms out, and the owl has to be held until 450.
    for (const [owl, remark] of [
      [[-155, 700], "You were early on the first note, the owl’s."],
      [[-145, 700], "Clean. 2 more, and the birds will turn."],
      [[155, 700], "You were late on the first note, the owl’s."],
      [[145, 455], "Clean. 1 more, and the birds will turn."],
      [[0, 445], "Hold the first note, the owl’s, for longer."],
    ]) {
      await game.play(start, [owl, ...firstLine.slice(1)], { by, lag: 60 });
      await game.waitToHear(start + 5 * beat);
      assert.equal(await game.textOf(".prompt p"), remark);
      start += 10 * beat;
    }
  });
}
