#!/usr/bin/env node
// Plays the built page with its real speaker and narrator, and measures the samples that it makes.
// The page tests put fakes in their place. To run just this:
//     stet build && SITE=site/tmp/site test/ears.mjs
import assert from "node:assert/strict";
import { after, test } from "node:test";
import { startChromium } from "./chromium.mjs";
import { Recording, left, range, right } from "./recording.mjs";
import { setUpStudio } from "./studio.mjs";

const beat = 450;
const firstLine = [[0, 700], [900, 980], [1350, 1430]];

const chromium = await startChromium(process.env.SITE);
after(() => chromium.stop());

// Opens the page for one test. The result has the studio's methods, and a player's.
async function openGame(t, setUp = {}) {
  const tab = await chromium.openTab(`(${setUpStudio})(${JSON.stringify(setUp)})`);
  t.after(() => tab.close());
  const game = {};
  for (const name of await tab.evaluate("Object.keys(studio)")) {
    game[name] = (...args) => tab.evaluate(`studio.${name}(...${JSON.stringify(args)})`);
  }

  // From one line's start to the next, for a pass that is played. Sound that is 240 ms late puts the
  // verdict on the second beat after the line, and the count waits a beat for it.
  game.roundLength = (beats) => (4 + beats + (setUp.latency ? 3 : 2)) * beat;

  game.heading = () => game.textOf(".prompt h2");
  game.listen = async (from, to) => new Recording(await game.record(from, to));

  // Taps the key, and returns when the line will start, which is four beats after the first clap.
  game.countIn = async () => {
    const from = Math.max(await game.now(), 0);
    await game.input("keydown");
    await game.input("keyup");
    return (await game.listen(from, from + 1000)).firstSound() + 4 * beat;
  };

  game.begin = async (lesson) => {
    await game.click(lesson);
    return game.countIn();
  };

  game.play = async (start, presses, { by = "key", lag = 0 } = {}) => {
    for (const [from, to] of presses) {
      await game.input(`${by}down`, start + from, lag);
      await game.input(`${by}up`, start + to, lag);
    }
  };

  await game.untilDrawn();
  return game;
}

for (const [device, setUp, by] of [
  ["with no latency", {}, "key"],
  ["by the output's time stamp", { latency: 240 }, "key"],
  ["by the browser's latencies", { latency: 240, hasTimestamp: false }, "key"],
  ["for a finger", { latency: 240 }, "pointer"],
]) {
  test(`a press is timed against the sound that is heard, ${device}`, async (t) => {
    const game = await openGame(t, setUp);
    let start = await game.begin("Line 1");

    // A press may be 150 ms out, and the owl has to be held until 450.
    for (const [owl, remark] of [
      [[-155, 700], "You were early on the first note, the owl’s."],
      [[-145, 700], "Clean. 2 more, and the birds will turn."],
      [[155, 700], "You were late on the first note, the owl’s."],
      [[145, 455], "Clean. 1 more, and the birds will turn."],
      [[0, 445], "Hold the first note, the owl’s, for longer."],
    ]) {
      await game.play(start, [owl, ...firstLine.slice(1)], { by, lag: 60 });
      await game.waitToHear(start + 5 * beat);
      assert.equal(await game.textOf(".prompt p"), remark);
      start += game.roundLength(4);
    }
  });
}

test("a tap counts though the page was held up until after the line's end", async (t) => {
  const game = await openGame(t);
  const start = await game.begin("Line 1");
  await game.play(start, firstLine.slice(0, 2), { by: "pointer" });
  await game.holdUpUntil(start + 2200);
  await game.play(start, firstLine.slice(2), { by: "pointer" });
  await game.waitToHear(start + 6 * beat);
  assert.equal(await game.textOf(".prompt p"), "Clean. 2 more, and the birds will turn.");
});

test("a line's last note gets its own verdict, though its events lag or the page stalls", async (t) => {
  for (const [chick, remark] of [
    [[1350, 2020], /^Clean/],
    [[1350, 2030], /^Let go of the third note/],
    [[1550, 1600], /^You were late on the third note/],
  ]) {
    const game = await openGame(t);
    let start = await game.begin("Line 1");
    for (const stalledUntil of [null, 2100]) {
      await game.play(start, firstLine.slice(0, 2));
      if (stalledUntil) await game.holdUpUntil(start + stalledUntil);
      await game.play(start, [chick], { lag: 80 });
      await game.waitToHear(start + 6 * beat);
      assert.match(await game.textOf(".prompt p"), remark);
      start += 10 * beat;
    }
  }
});

function assertNear(actual, expected, tolerance) {
  const isNear =
    actual.length === expected.length &&
    actual.every((value, i) => Math.abs(value - expected[i]) <= tolerance);
  assert.ok(isNear, `[${actual}] should be within ${tolerance} of [${expected}]`);
}

// Plays three passes of a line that is `beats` long, and returns when the birds will start to walk.
async function learn(game, start, presses, beats) {
  const round = game.roundLength(beats);
  for (const pass of [0, 1, 2]) await game.play(start + pass * round, presses);
  return start + 3 * round - 4 * beat;
}

// The loudest note just after each of these beats, in semitones from do.
function tune(heard, start, beats) {
  return beats.map((i) => heard.note(start + i * beat + 60, start + i * beat + 140));
}

// Where each note is heard, given its beat and its semitones.
function sides(heard, start, notes) {
  return notes.map(([i, note]) => {
    const balance = heard.balance(note, start + i * beat + 40, start + i * beat + 120);
    return Math.abs(balance) < 0.07 ? "middle" : balance < 0 ? "left" : "right";
  });
}

const owlChickChick = [[0, 0], [2, 21], [3, 19]];
const chickChickOwl = [[0, 19], [1, 21], [2, 0]];

test("a line crosses from left to right, comes back turned, and yields its melody", async (t) => {
  const game = await openGame(t);
  const start = await game.begin("Line 1");
  const backward = (await learn(game, start + 10 * beat, firstLine, 4)) + 12 * beat;
  await game.play(backward, [[0, 80], [450, 530], [900, 1600]]);
  const [answer, melody] = [backward + 6 * beat, backward + 12 * beat];
  const heard = await game.listen(0, melody + 6 * beat);
  assert.deepEqual(tune(heard, start, [0, 2, 3]), [0, 21, 19]);
  assert.deepEqual(sides(heard, start, owlChickChick), ["left", "right", "right"]);
  assert.deepEqual(sides(heard, answer, chickChickOwl), ["right", "right", "left"]);
  assert.deepEqual(tune(heard, melody, [0, 1, 2]), [7, 9, 12]);
  assert.ok(heard.peak() < 1, "The sound clips");
});

test("on one speaker the birds are heard in the middle", async (t) => {
  const game = await openGame(t, { stored: { options: { has_one_speaker: true } } });
  const start = await game.begin("Line 1");
  const heard = await game.listen(start, start + 4 * beat);
  assert.deepEqual(sides(heard, start, owlChickChick), ["middle", "middle", "middle"]);
});

test("either ear alone hears the whole warning in tempo, and tells stamps from claps", async (t) => {
  const game = await openGame(t);
  const start = await game.begin("Line 1");
  const walk = await learn(game, start, firstLine, 4);
  const heard = await game.listen(0, walk + 12 * beat);
  const warning = range(walk, walk + 12 * beat, beat);
  for (const ear of [left, right]) {
    assertNear(heard.strikes(walk - 100, walk + 11.5 * beat, ear), warning, 6);
    const notesAt = (times) => times.map((time) => heard.note(time, time + 30, { ear }));
    const claps = notesAt(range(start - 4 * beat, start, beat));
    const [steps, stamps] = [notesAt(warning.slice(0, 8)), notesAt(warning.slice(8))];
    assert.ok(steps.slice(1).every((note, i) => note > steps[i]), `The steps are ${steps}`);
    assert.ok(Math.min(...claps) - Math.max(...stamps) > 12, `${claps} is too like ${stamps}`);
  }
});

test("a piece of the longest line is heard from its own end, on the same pulse", async (t) => {
  const game = await openGame(t, { tapeSeconds: 100 });
  const presses = [
    [0, 700], [900, 980], [1350, 1430], [2250, 2330],
    [2700, 2780], [3150, 3850], [4050, 4130], [4950, 5030],
  ];
  const [walk, count, round] = [8 * beat, 4 * beat, game.roundLength(12)];

  // Both pairs of backward tries are sat out.
  const turn = await learn(game, await game.begin("Line 8"), presses, 12);
  const reminder = turn + 2 * walk + 2 * round + count;
  await game.play(reminder, presses);
  const piece = reminder + 2 * walk + 3 * round;
  await game.waitToHear(piece - count - walk);
  const said = await game.beingSaid();
  assert.deepEqual(said.map(({ text }) => text), ["Last three birds. Play along."]);
  await game.waitToHear(piece - beat);
  assert.deepEqual(await game.beingSaid(), []);
  const heard = await game.listen(piece - count - walk - beat, piece + 5 * beat);
  const warning = range(piece - count - walk, piece, beat);
  assertNear(heard.strikes(warning[0] - 100, piece - beat / 2, left), warning, 6);
  assert.deepEqual(tune(heard, piece, [0, 4]), [0, 16]);
  assert.deepEqual(sides(heard, piece, [[0, 0], [4, 16]]), ["right", "right"]);
});

test("a duet's echo is heard where each press falls when the line is run backward", async (t) => {
  const game = await openGame(t, { latency: 240, stored: { progress: { passed: ["line-5"] } } });
  const presses = [[100, 700], [860, 1600], [1800, 2000], [2650, 2800], [3250, 3400]];
  const duet = (await learn(game, await game.begin("Duet on line 5"), presses, 8)) + 12 * beat;
  const end = duet + 8 * beat;
  const heard = await game.listen(duet - beat, end + 2 * beat);
  for (const [i, note] of [0, 4, 7, 9, 12].entries()) {
    // The pipe falls to half in 50 ms, so its echo reaches half that much before its time.
    const [from, to] = presses[i];
    assertNear(heard.spanOf(note, duet, end + beat), [end - to - 50, end - from], 15);
    assert.ok(heard.level(end - to, end - from) > 0.03, "The echo is too faint");
  }

  // Its waver is what tells it from the player's own pipe on one speaker.
  const among = range(-0.5, 0.5, 0.02);
  const bends = range(end - 650, end - 200, 20).map((at) => heard.note(at, at + 40, { among }));
  assert.ok(Math.max(...bends) - Math.min(...bends) > 0.2, "The echo doesn't waver");
});

test("after a new pace, a duet's warning and echo are heard at it, and it is judged", async (t) => {
  const game = await openGame(t, { stored: { progress: { passed: ["line-5"] } } });
  const presses = [[100, 700], [860, 1600], [1800, 2000], [2650, 2800], [3250, 3400]];
  await game.waitToHear((await learn(game, await game.begin("Duet on line 5"), presses, 8)) + beat);
  await game.choosePace("gentle");
  await assertFallsSilent(game);

  // What `countIn` takes for the first of four claps is the first of eight footsteps.
  const gentle = 540;
  const walk = (await game.countIn()) - 4 * beat;
  const [duet, end] = [walk + 12 * gentle, walk + 20 * gentle];
  const stretched = presses.map((press) => press.map((time) => (time * gentle) / beat));
  const heard = await game.listen(walk - 200, end + gentle);
  assertNear(heard.strikes(walk - 100, duet - gentle / 2, left), range(walk, duet, gentle), 6);
  for (const [i, note] of [0, 4, 7, 9, 12].entries()) {
    const [from, to] = stretched[i];
    assertNear(heard.spanOf(note, duet, end + gentle / 2), [end - to - 50, end - from], 15);
  }

  // That try was sat out, so that only the echo was heard.
  await game.play(end + 6 * gentle, stretched);
  await game.waitToHear(end + 15 * gentle);
  assert.equal(await game.heading(), "Both ways at once");
});

// Half a second is left for the room's reverberation to die away.
async function assertFallsSilent(game) {
  const now = await game.now();
  const peak = (await game.listen(now + 500, now + 3000)).peak();
  assert.ok(peak < 0.002, `A sound of ${peak} went on`);
}

async function assertBirdsSing(game, start) {
  const heard = await game.listen(start, start + 4 * beat);
  assert.deepEqual(tune(heard, start, [0, 2, 3]), [0, 21, 19]);
  assert.ok(heard.level(start, start + beat) > 0.05, "The owl is too faint");
}

test("each pause silences what was still to come, and carrying on brings sound back", async (t) => {
  const game = await openGame(t);
  let start = await game.begin("Line 1");
  for (const pauseAt of [-2 * beat, beat]) {
    await game.waitToHear(start + pauseAt);
    await game.click("Pause");
    await assertFallsSilent(game);
    start = await game.countIn();
  }

  await assertBirdsSing(game, start);
});

test("a window that loses the focus but stays visible pauses, and stops the pipe", async (t) => {
  const game = await openGame(t);
  let start = await game.begin("Line 1");
  for (const leaveAt of [200, 1000]) {
    // The key is let go in the other window, so the page never hears of that.
    await game.input("keydown", start);
    await game.waitToHear(start + leaveAt);
    await game.loseFocus();
    assert.equal(await game.heading(), "Paused");
    await assertFallsSilent(game);
    start = await game.countIn();
  }

  await assertBirdsSing(game, start);
});

test("the pipe sounds at once, and for as long as the key is down", async (t) => {
  const game = await openGame(t);
  const count = (await game.begin("Line 1")) - 2 * beat;
  await game.play(count, [[0, 1500]]);
  const heard = await game.listen(count - 200, count + 1900);

  // It falls to half in 50 ms, and the page may get the key a frame late.
  assertNear(heard.spanOf(12, count - 100, count + 1850), [count, count + 1550], 25);
});

// A bell, or the warning after a page has been held up, gets the same notice as this bird.
test("the soonest cue is still far enough ahead of the sound that has been made", async (t) => {
  const latency = 240;
  const game = await openGame(t, { latency });
  await game.click("Line 1");
  await game.wait(1000);
  const made = (await game.now()) + latency;
  await game.click("Hear the quail chick");
  const notice = (await game.listen(made, made + 500)).firstSound() - made;
  assert.ok(50 <= notice && notice <= 150, `It had ${notice} ms of notice`);
});

test("the browser's voice gets the guide's words, and stops when the lesson begins", async (t) => {
  const game = await openGame(t);
  for (const line of ["Line 1", "Line 2"]) {
    await game.click(line);
    const [{ text, volume, lang }, ...others] = await game.beingSaid();
    assert.ok(text.startsWith(line) && text.endsWith("Press the key to begin."), text);
    assert.deepEqual([volume >= 0.5, lang, others], [true, "en", []]);
  }

  await game.countIn();
  assert.deepEqual(await game.beingSaid(), []);
});
