#!/usr/bin/env -S python3 test/rig/run.py
// A busy browser reports a press well after it happened.

// This is where a browser sends a key.
const focused = ":focus, body:not(:focus-within)";

const waysToPress = {
  "a pointer": pressPointer,
  "a click with no pointer": (time) => report("#slap", PointerEvent, "click", time),
  "Enter on the button": (time) => report("#slap", KeyboardEvent, "keydown", time, { key: "Enter" }),
  "Space on a fresh page": (time) => report(focused, KeyboardEvent, "keydown", time, { key: " " }),
};

// Each tap is reported 300 ms after it happened, which is most of a step, and several frames.
for (const [way, press] of Object.entries(waysToPress)) {
  test(`${way} counts from when it happened, in a turn`, { delay: 50 }, async () => {
    const { bar, timeOf } = await listen(360);
    await tapAt(bar.map((step) => timeOf(step) + 50), press, 300);
    await runUntil(timeOf(9));
    expectSame(lane("yours"), bar);
    expectSame(coaching(), "She heard “Agree”, loud and clear.");
  });

  test(`${way} counts from when it happened, in a sound check`, {}, async () => {
    const start = now;
    await press(start);
    await tapAt(checkBeats(start).map((beat) => beat + 100), press, 300);
    await runUntil(start + 15_000);
    expectSame(coaching(), "Your taps arrive 100 ms late. That's now corrected.");
    expectSame(JSON.parse(localStorage.getItem("profile")).delay, 100);
  });
}

// This is its loudness once your slaps have died away, when nothing else is sounding.
const oneFanfare = 0.055;

for (const lateness of [0, 300]) {
  test(`the fanfare plays once, if its press is reported ${lateness} ms late`, { delay: 0, pace: "gallop" }, async () => {
    for (let reply = 0; reply < 5; reply++) {
      const { bar, timeOf } = await listen(250);
      await tapAt(bar.map(timeOf));
      await runUntil(timeOf(9) + 3000);
    }

    const pressed = now;
    await tapAt([pressed, pressed + 100], pressPointer, lateness);
    await runUntil(pressed + 2000);
    const { left, sampleAt } = await recording();
    const heard = loudness(left.subarray(sampleAt(pressed + 650), sampleAt(pressed + 1650)));
    expectSame(Math.round(heard / oneFanfare), 1);
  });
}
