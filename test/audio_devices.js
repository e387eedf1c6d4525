#!/usr/bin/env -S python3 test/rig/run.py
// Devices that have a large buffer, or whose sound starts late or is taken away.

const gapsOf = (times) => times.slice(1).map((time, i) => time - times[i]);
const spreadOf = (values) => Math.max(...values) - Math.min(...values);
const sixtyHertz = [17, 16, 17];

for (const buffer of [10, 41, 93, 171]) {
  test(`with a buffer of ${buffer} ms, her bar and the hen's are even, turn after turn`, { delay: 0, pace: "gallop" }, async () => {
    [device.buffer, frameGaps] = [buffer, sixtyHertz];
    await click("Practice", ...[2, 5, 6, 8].map((step) => `Slap on step ${step}`), "Rehearse your own bar with Object");
    const presses = [];
    for (let turn = 0; turn < 3; turn++) {
      presses.push((await listen(250)).start);
      await runUntil(now + 4000);
    }

    const [slaps, clucks] = [slapsIn(await recording()).hers, startsOf("cluck")];
    const inTurn = (times, press) => times.filter((time) => press < time && time < press + 6000);
    for (const press of presses) {
      expectNear(gapsOf(inTurn(slaps, press)), [250, 250, 750], 15);
      expectNear(gapsOf(inTurn(clucks, press)), [250, 500, 250], 15);
    }

    expectNear([spreadOf(presses.map((press) => inTurn(slaps, press)[0] - press))], [0], 30);
  });

  test(`with a buffer of ${buffer} ms, the sound check is even`, {}, async () => {
    [device.buffer, frameGaps] = [buffer, sixtyHertz];
    await pressPointer(now);
    await runUntil(now + 15_000);
    expectNear(gapsOf(slapsIn(await recording()).hers), gapsOf(checkBeats(0)), 15);
  });
}

// Plays a try of a lesson at Gallop, and gives how late each sound that keeps time came.
async function latenessInTry() {
  device.starts = [];
  const { bar, timeOf } = await listen(250);
  await runUntil(timeOf(9) + 1500);
  const beats = (first, count) => Array.from({ length: count }, (_, beat) => first + 2 * beat);
  const due = {
    slap: bar.map((step) => step - 16),
    cluck: bar.map((step) => step - 8),
    cowbell: beats(-8, 4),
    chug: beats(-18, 13),
  };

  return Object.entries(due).flatMap(([sound, steps]) => {
    // The first slap is your own press.
    const starts = startsOf(sound).slice(sound === "slap" ? 1 : 0);
    expectSame([sound, starts.length], [sound, steps.length]);
    return starts.map((time, i) => time - timeOf(steps[i]));
  });
}

let seed = 1;
const draw = (least, most) => least + ((seed = (seed * 48271) % 2147483647) % (most - least + 1));
const unevenFrames = () => Array.from({ length: 97 }, () => draw(8, 25));

// A buffer of 50 or 100 ms keeps in step with the frames, so they never see its other moments.
for (const buffer of [3, 20, 50, 100, 171, ...Array.from({ length: 7 }, () => draw(4, 171))]) {
  const slowness = draw(1, 4);
  const gaps = buffer % 50 ? unevenFrames().map((gap) => gap * slowness) : sixtyHertz;
  const speed = 1 + draw(-300, 300) / 1e6;
  test(`with a buffer of ${buffer} ms, every sound of a visit is equally late`, { delay: 0, pace: "gallop" }, async () => {
    [device.buffer, device.speed, frameGaps] = [buffer, speed, gaps];
    await click("Practice", "Agree, level 5");
    const tries = [await latenessInTry()];

    // The tab gets no frames for an hour, and then the device stops for a second.
    await frameAt(now + 3_600_000);
    tries.push(await latenessInTry());
    device.stoppedAt = now;
    await runUntil(now + 1000);
    [device.stoppedAt, device.lost] = [null, 1000];
    tries.push(await latenessInTry());
    expectNear([spreadOf(tries.flat())], [0], 15);
  });
}

// That's where they've always come on average, so it's in every delay that has been saved.
for (const buffer of [3, 10, 21]) {
  test(`with an ordinary buffer of ${buffer} ms, sounds come half a buffer late`, { delay: 0, pace: "gallop" }, async () => {
    [device.buffer, frameGaps] = [buffer, unevenFrames()];
    await click("Practice", "Agree, level 5");
    const lateness = await latenessInTry();
    expectNear([lateness.reduce((sum, late) => sum + late) / lateness.length], [buffer / 2], 4);
  });
}

test("a phone's sound begins as the finger lifts, with nothing saved up", {}, async () => {
  const start = now;
  device.allowsSound = false;
  await pressPointer(start);
  await runUntil(start + 400);
  device.allowsSound = true;
  await report("#slap", PointerEvent, "pointerup", now);
  await runUntil(start + 15_000);
  expectSame(slapsIn(await recording()), { hers: checkBeats(start), yours: [] });
});

// This is the first touch of a visit, in a browser that allows sound only once a finger lifts.
async function holdFirstTouch(length, timeToStart = 100) {
  [device.allowsSound, device.timeToStart] = [false, timeToStart];
  await finger("pointerdown");
  await runUntil(now + length);
  device.allowsSound = true;
  await finger("pointerup");
}

async function takeSoundAway(length) {
  [device.state, device.stoppedAt] = ["interrupted", now];
  await runUntil(now + length);
  [device.state, device.stoppedAt, device.lost] = [null, null, length];
}

const herSlaps = () => device.starts.filter(({ length, isAhead }) => length === lengths.slap && isAhead).map(({ time }) => time);

// Taps `after` each slap of hers that sounds, until there's a result. It returns how many did.
async function playByEar(after) {
  let tapped = 0;
  device.starts = [];
  while (/^(Tap along|Listen|Ready|Slap)/.test(document.querySelector("#slap").textContent)) {
    const due = (herSlaps()[tapped] ?? Infinity) + after;
    await runUntil(Math.min(now + 50, Math.round(due)));
    if (now < Math.round(due)) continue;
    await finger("pointerdown");
    await finger("pointerup");
    tapped++;
  }
  return tapped;
}

async function expectAgreementByEar(stepLength) {
  expectSame(await playByEar(16 * stepLength + 40), 4);
  expectSame(coaching(), "She heard “Agree”, loud and clear.");
  expectSame(document.querySelectorAll(".transcript li").length, 1);
}

async function expectCheckByEar() {
  expectSame(await playByEar(40), 12);
  expectSame(coaching(), "Your taps arrive 40 ms late. That's now corrected.");
  const { delay, is_delay_by_eye } = JSON.parse(localStorage.getItem("profile"));
  expectSame([delay, is_delay_by_eye], [40, false]);
}

for (const [pace, stepLength, length] of [["trot", 360, 1200], ["gallop", 250, 700], ["gallop", 250, 3000]]) {
  test(`at ${pace}, her whole bar follows a first touch of ${length} ms`, { pace, delay: 40 }, async () => {
    await holdFirstTouch(length);
    await expectAgreementByEar(stepLength);
  });
}

test("a whole sound check follows a first touch of 2500 ms", {}, async () => {
  await holdFirstTouch(2500);
  await expectCheckByEar();
});

const firstPresses = [
  ["a turn at amble", { pace: "amble", delay: 40 }, () => expectAgreementByEar(460)],
  ["a turn at gallop", { pace: "gallop", delay: 40 }, () => expectAgreementByEar(250)],
  ["a sound check", {}, expectCheckByEar],
];

for (const [what, profile, expectAllHeard] of firstPresses) {
  // The longest holds outlast a turn and a sound check.
  for (const [longestHold, slowestStart] of [[100, 5000], [2000, 500], [8000, 2000], [16_000, 500], [40_000, 5000]]) {
    const [length, timeToStart] = [draw(longestHold / 2, longestHold), draw(0, slowestStart)];
    test(`all of ${what} is heard, after a touch of ${length} ms and a wait of ${timeToStart}`, profile, async () => {
      await holdFirstTouch(length, timeToStart);
      await expectAllHeard();
    });
  }

  test(`all of ${what} is heard, from a device that says it's running before it is`, profile, async () => {
    [device.state, device.timeToStart] = ["running", 2500];
    await pressPointer(now);
    await expectAllHeard();
  });

  // The frame that follows is stamped with a time from before the stall.
  test(`all of ${what} is heard, on a phone that takes two seconds over its first press`, profile, async () => {
    const start = now;
    await pressPointer(start);
    await frameAt(start + 2000, start);
    await expectAllHeard();
  });

  test(`all of ${what} is heard, after a call has taken the sound away in the middle`, profile, async () => {
    await pressPointer(now);
    await runUntil(now + 2000);
    await takeSoundAway(3000);
    await expectAllHeard();
  });
}

test("a try begins again when its sound comes back, and costs nothing", { delay: 0 }, async () => {
  const standing = () => document.querySelector(".standing b").textContent;
  await click("Practice", "Agree, level 1");
  for (let pass = 0; pass < 3; pass++) {
    await pressPointer(now);
    await playByEar(16 * 360);
    await runUntil(now + 2000);
  }

  const start = now;
  device.starts = [];
  await pressPointer(start);
  await tapAt([start + 20 * 360]);
  await runUntil(now + 50);
  expectSame([herSlaps().length, document.querySelectorAll(".tick").length], [4, 1]);
  const barAfterPress = herSlaps().map((time) => time - start);

  await takeSoundAway(500);
  device.starts = [];
  const restart = now + 10;
  await frameAt(restart);
  await runUntil(restart + 19 * 360);
  expectNear(herSlaps().map((time) => time - restart), barAfterPress, 1);
  expectSame(document.querySelectorAll(".slapped, .tick").length, 0);
  expectSame(standing(), "Agree, level 1 · run 1 of 3");
  await tapAt(barAfterPress.map((time) => restart + Math.round(time) + 16 * 360));
  await runUntil(restart + 29 * 360);
  expectSame(standing(), "Agree, level 1 · run 2 of 3");
});
