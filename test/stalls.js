#!/usr/bin/env -S python3 test/rig/run.py
// A page that stalls leaves a sound out, and doesn't play it off the beat.

test("slaps that fall due while the page is stalled aren't played afterward", {}, async () => {
  const beats = checkBeats(now);
  await pressPointer(now);
  await runUntil(beats[2]);
  await frameAt(beats[6] + 300);
  await runUntil(beats[11] + 500);
  expectSame(slapsIn(await recording()).hers, [...beats.slice(0, 3), ...beats.slice(7)]);
});

test("a slap that's held up by a short stall isn't played on the next step", { delay: 0, pace: "gallop" }, async () => {
  const firstSlap = now + 4 * 250;
  await pressPointer(now);
  await runUntil(firstSlap - 210);
  await frameAt(firstSlap + 190);
  await runUntil(firstSlap + 240);
  expectSame(slapsIn(await recording()).hers, []);
});

for (const [when, stampAge] of [["between frames", 0], ["within a frame", 200]]) {
  async function stallPast(time, lateness) {
    await runUntil(time - 210);
    await frameAt(time + lateness, time + lateness - stampAge);
  }

  test(`after a stall ${when}, a slap is heard within 40 ms of its time or not at all`, {}, async () => {
    const slaps = checkBeats(now).map((time, slap) => ({ time, lateness: slap * 20 }));
    await pressPointer(now);
    for (const { time, lateness } of slaps) await stallPast(time, lateness);
    await runUntil(now + 500);
    const prompt = slaps.filter(({ lateness }) => lateness <= 40);
    expectSame(slapsIn(await recording()).hers, prompt.map(({ time, lateness }) => time + lateness));
  });

  test(`after a stall ${when}, the count and the tractor aren't heard off the beat`, { delay: 0 }, async () => {
    const count = now + 12 * 360;
    await pressPointer(now);
    for (const beat of [0, 1, 2, 3]) await stallPast(count + beat * 720, 60 + beat * 40);
    await runUntil(count + 4 * 720 - 50);
    const { left, sampleAt } = await recording();
    expectSame(loudness(left.subarray(sampleAt(count))), 0);
  });
}
