#!/usr/bin/env -S python3 test/rig/run.py
// What comes out of Web Audio, and when.

test("the sound check's twelve slaps are heard on their beats", {}, async () => {
  const start = now;
  await pressPointer(start);
  await runUntil(start + 15_000);
  expectSame(slapsIn(await recording()), { hers: checkBeats(start), yours: [start] });
});

// The device adds the delay itself, so the page mustn't add it to the sound too.
for (const [pace, stepLength] of [["amble", 460], ["trot", 360], ["gallop", 250]]) {
  test(`at ${pace}, her bar is heard as it's drawn, and yours as it's tapped`, { pace, delay: 120 }, async () => {
    const { start, bar, timeOf } = await listen(stepLength);
    const taps = bar.map((step) => timeOf(step) + 120);
    await tapAt(taps);
    await runUntil(timeOf(8));
    expectSame(slapsIn(await recording()), { hers: bar.map((step) => timeOf(step - 16)), yours: [start, ...taps] });
  });
}

test("the cowbell is heard on the four beats of the count, and on no other", { delay: 0 }, async () => {
  const { timeOf } = await listen(360);
  await runUntil(timeOf(8));
  const sound = await recording();
  const steps = [...allSteps.map((step) => step - 8), ...allSteps];
  expectSame(steps.filter((step) => strengthOf(845, timeOf(step), sound) > 0.01), [-8, -6, -4, -2]);
});

// This overtone is the hen's alone.
const cluckPitch = 1400;

for (const [pace, stepLength] of [["amble", 460], ["gallop", 250]]) {
  test(`at ${pace}, the hen is heard on the reply's steps of the count, and isn't a slap`, { pace, delay: 120 }, async () => {
    await click("Practice", "Object, level 5");
    const { start, bar, timeOf } = await listen(stepLength);
    await runUntil(timeOf(8));
    const sound = await recording();
    const steps = [...allSteps.map((step) => step - 8), ...allSteps];
    const gaps = allSteps.filter((step) => !bar.includes(step));
    expectSame(steps.filter((step) => strengthOf(cluckPitch, timeOf(step), sound) > 0.01), gaps.map((step) => step - 8));
    expectSame(slapsIn(sound), { hers: bar.map((step) => timeOf(step - 16)), yours: [start] });
  });
}

test("your own bar is heard as it was set, with the hen's reply to it", { delay: 40 }, async () => {
  await click("Practice", "Slap on step 6", "Slap on step 8", "Rehearse your own bar with Object");
  const { start, timeOf } = await listen(360);
  await runUntil(timeOf(8));
  const sound = await recording();
  expectSame(allSteps.filter((step) => strengthOf(cluckPitch, timeOf(step - 8), sound) > 0.01), [1, 3, 6, 7]);
  expectSame(slapsIn(sound), { hers: [0, 2, 4, 5].map((step) => timeOf(step - 16)), yours: [start] });
});
