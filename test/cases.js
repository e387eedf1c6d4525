// built_page.py runs these in the built page, with the helpers in rig.js and player.js.

test("the sound check's twelve slaps are heard on their beats", {}, async () => {
  const start = now;
  await pressPointer(start);
  await runUntil(start + 15_000);
  expectSame(slapsIn(await recording()), { hers: checkBeats(start), yours: [start] });
});

// The device adds the delay itself, so the page mustn't add it to the sound too.
for (const [pace, stepLength] of [["amble", 460], ["trot", 360], ["gallop", 250]]) {
  test(`at ${pace}, her bar is heard as it's drawn, and yours as it's tapped`, { pace, delay: 120 }, async () => {
    const { start, bar, timeOf } = await listen(stepLength);
    const taps = bar.map((step) => timeOf(step) + 120);
    await tapAt(taps);
    await runUntil(timeOf(8));
    expectSame(slapsIn(await recording()), { hers: bar.map((step) => timeOf(step - 16)), yours: [start, ...taps] });
  });
}

test("the cowbell is heard on the four beats of the count, and on no other", { delay: 0 }, async () => {
  const { timeOf } = await listen(360);
  await runUntil(timeOf(8));
  const sound = await recording();
  const steps = [...allSteps.map((step) => step - 8), ...allSteps];
  expectSame(steps.filter((step) => strengthOf(845, timeOf(step), sound) > 0.01), [-8, -6, -4, -2]);
});

// This overtone is the hen's alone.
const cluckPitch = 1400;

for (const [pace, stepLength] of [["amble", 460], ["gallop", 250]]) {
  test(`at ${pace}, the hen is heard on the reply's steps of the count, and isn't a slap`, { pace, delay: 120 }, async () => {
    await click("Practice", "Object, level 5");
    const { start, bar, timeOf } = await listen(stepLength);
    await runUntil(timeOf(8));
    const sound = await recording();
    const steps = [...allSteps.map((step) => step - 8), ...allSteps];
    const gaps = allSteps.filter((step) => !bar.includes(step));
    expectSame(steps.filter((step) => strengthOf(cluckPitch, timeOf(step), sound) > 0.01), gaps.map((step) => step - 8));
    expectSame(slapsIn(sound), { hers: bar.map((step) => timeOf(step - 16)), yours: [start] });
  });
}

test("your own bar is heard as it was set, with the hen's reply to it", { delay: 40 }, async () => {
  await click("Practice", "Slap on step 6", "Slap on step 8", "Rehearse your own bar with Object");
  const { start, timeOf } = await listen(360);
  await runUntil(timeOf(8));
  const sound = await recording();
  expectSame(allSteps.filter((step) => strengthOf(cluckPitch, timeOf(step - 8), sound) > 0.01), [1, 3, 6, 7]);
  expectSame(slapsIn(sound), { hers: [0, 2, 4, 5].map((step) => timeOf(step - 16)), yours: [start] });
});

test("slaps that fall due while the page is stalled aren't played afterward", {}, async () => {
  const beats = checkBeats(now);
  await pressPointer(now);
  await runUntil(beats[2]);
  await frameAt(beats[6] + 300);
  await runUntil(beats[11] + 500);
  expectSame(slapsIn(await recording()).hers, [...beats.slice(0, 3), ...beats.slice(7)]);
});

test("a slap that's held up by a short stall isn't played on the next step", { delay: 0, pace: "gallop" }, async () => {
  const firstSlap = now + 4 * 250;
  await pressPointer(now);
  await runUntil(firstSlap - 210);
  await frameAt(firstSlap + 190);
  await runUntil(firstSlap + 240);
  expectSame(slapsIn(await recording()).hers, []);
});

for (const [when, stampAge] of [["between frames", 0], ["within a frame", 200]]) {
  async function stallPast(time, lateness) {
    await runUntil(time - 210);
    await frameAt(time + lateness, time + lateness - stampAge);
  }

  test(`after a stall ${when}, a slap is heard within 40 ms of its time or not at all`, {}, async () => {
    const slaps = checkBeats(now).map((time, slap) => ({ time, lateness: slap * 20 }));
    await pressPointer(now);
    for (const { time, lateness } of slaps) await stallPast(time, lateness);
    await runUntil(now + 500);
    const prompt = slaps.filter(({ lateness }) => lateness <= 40);
    expectSame(slapsIn(await recording()).hers, prompt.map(({ time, lateness }) => time + lateness));
  });

  test(`after a stall ${when}, the count and the tractor aren't heard off the beat`, { delay: 0 }, async () => {
    const count = now + 12 * 360;
    await pressPointer(now);
    for (const beat of [0, 1, 2, 3]) await stallPast(count + beat * 720, 60 + beat * 40);
    await runUntil(count + 4 * 720 - 50);
    const { left, sampleAt } = await recording();
    expectSame(loudness(left.subarray(sampleAt(count))), 0);
  });
}

test("a phone's sound begins as the finger lifts, with nothing saved up", {}, async () => {
  const start = now;
  device.allowsSound = false;
  await pressPointer(start);
  await runUntil(start + 400);
  device.allowsSound = true;
  await report("#slap", PointerEvent, "pointerup", now);
  await runUntil(start + 15_000);
  expectSame(slapsIn(await recording()), { hers: checkBeats(start), yours: [] });
});

const silentBrowsers = {
  "refuses sound": () => (device.allowsSound = false),
  "has no Web Audio": () => delete window.AudioContext,
};

for (const [fault, arrange] of Object.entries(silentBrowsers)) {
  test(`the game can be played by eye in a browser that ${fault}`, { delay: 0 }, async () => {
    arrange();
    const { bar, timeOf } = await listen(360);
    await tapAt(bar.map(timeOf));
    await runUntil(timeOf(9));
    expectSame(coaching(), "She heard “Agree”, loud and clear.");
    expectSame(device.startedAt, null);
  });
}

// A browser that never allows sound may never answer the request for it.
const waysToBeSilent = {
  ...silentBrowsers,
  "never starts its sound": () => (device.timeToStart = Infinity),
  "has the sound off": () => switchSound(),
};

for (const [fault, arrange] of Object.entries(waysToBeSilent)) {
  test(`a first touch starts a turn, and silence gets a shrug, in a browser that ${fault}`, { delay: 0 }, async () => {
    await arrange();
    const touchAt = async (time) => {
      await runUntil(time);
      await finger("pointerdown");
      await runUntil(time + 100);
      await finger("pointerup");
    };

    const start = now;
    await touchAt(start);
    await runUntil(start + 18 * 360);
    for (const step of lane("hers")) await touchAt(start + (20 + step) * 360);
    await runUntil(start + 29 * 360);
    expectSame(coaching(), "She heard “Agree”, loud and clear.");
    await touchAt(now + 2000);
    await runUntil(now + 29 * 360);
    expectSame(coaching(), "She shrugs. Tap during your bar, after the count.");
  });
}

test("the story goes on in a browser that refuses to store it", { delay: 0 }, async () => {
  Storage.prototype.getItem = Storage.prototype.setItem = () => {
    throw new DOMException("No storage.", "SecurityError");
  };

  for (let reply = 0; reply < 2; reply++) {
    const { bar, timeOf } = await listen(360);
    await tapAt(bar.map(timeOf));
    await runUntil(timeOf(9) + 3000);
  }

  expectSame(document.querySelector(".progress").textContent, "The Borrowed Ladder · 2 of 5 replies");
});

// Presses once, and then taps `after` each time that the page draws `cue`, until there's a result.
async function playByEye(cue, after) {
  const due = [];
  let seen = null;
  await pressPointer(now);
  while (/^(Tap along|Listen|Ready|Slap)/.test(document.querySelector("#slap").textContent)) {
    await frameAt(now + 20);
    const drawn = document.querySelector(cue);
    if (drawn && drawn !== seen) due.push(now + after);
    seen = drawn;
    if (due[0] <= now) await pressPointer(due.shift());
  }
  await runUntil(now + 3000);
}

const herHand = ".friend-mabel .smack";

async function expectUnderstoodByEye(stepLength, screenDelay) {
  for (const [cue, steps] of [[herHand, 16], [".reply-agree .slapped.lit", 0.5]]) {
    await playByEye(cue, steps * stepLength + screenDelay);
    expectSame(lane("yours"), lane("hers"));
    expectSame(coaching().split(".")[0], "She heard “Agree”, loud and clear");
  }
}

async function inSettings(change) {
  await report("[aria-label=Settings]", PointerEvent, "click", now);
  await runUntil(now + 100);
  await change();
  await report("dialog .primary", PointerEvent, "click", now);
  await runUntil(now + 100);
}

const switchSound = () => inSettings(() => report("[role=switch]", PointerEvent, "click", now));

const waysToSetDelay = {
  measured: async (delay) => {
    await playByEye(herHand, delay);
    if (delay >= 600) await playByEye(herHand, delay);
  },
  "set by hand": (delay) =>
    inSettings(() => {
      document.querySelector("[type=range]").value = delay;
      return report("[type=range]", Event, "input", now);
    }),
};

for (const [fault, arrange] of Object.entries({ ...silentBrowsers, "has the sound off": switchSound })) {
  for (const [way, setDelay] of Object.entries(waysToSetDelay)) {
    for (const [pace, stepLength, delay] of [["gallop", 250, 180], ["amble", 460, 900]]) {
      test(`a screen's ${delay} ms, ${way}, is corrected in a browser that ${fault}`, { pace }, async () => {
        await arrange();
        await setDelay(delay);
        await expectUnderstoodByEye(stepLength, delay);
      });
    }
  }
}

test("a slow speaker's delay doesn't throw someone who watches, even once it's muted", {}, async () => {
  const start = now;
  await pressPointer(start);
  await tapAt(checkBeats(start).map((beat) => beat + 400));
  await runUntil(start + 17_000);
  await expectUnderstoodByEye(360, 0);
  await switchSound();
  await expectUnderstoodByEye(360, 0);
});

// This is where a browser sends a key.
const focused = ":focus, body:not(:focus-within)";

const waysToPress = {
  "a pointer": pressPointer,
  "a click with no pointer": (time) => report("#slap", PointerEvent, "click", time),
  "Enter on the button": (time) => report("#slap", KeyboardEvent, "keydown", time, { key: "Enter" }),
  "Space on a fresh page": (time) => report(focused, KeyboardEvent, "keydown", time, { key: " " }),
};

// Each tap is reported 300 ms after it happened, which is most of a step, and several frames.
for (const [way, press] of Object.entries(waysToPress)) {
  test(`${way} counts from when it happened, in a turn`, { delay: 50 }, async () => {
    const { bar, timeOf } = await listen(360);
    await tapAt(bar.map((step) => timeOf(step) + 50), press, 300);
    await runUntil(timeOf(9));
    expectSame(lane("yours"), bar);
    expectSame(coaching(), "She heard “Agree”, loud and clear.");
  });

  test(`${way} counts from when it happened, in a sound check`, {}, async () => {
    const start = now;
    await press(start);
    await tapAt(checkBeats(start).map((beat) => beat + 100), press, 300);
    await runUntil(start + 15_000);
    expectSame(coaching(), "Your taps arrive 100 ms late. That's now corrected.");
    expectSame(JSON.parse(localStorage.getItem("profile")).delay, 100);
  });
}

// This is its loudness once your slaps have died away, when nothing else is sounding.
const oneFanfare = 0.055;

for (const lateness of [0, 300]) {
  test(`the fanfare plays once, if its press is reported ${lateness} ms late`, { delay: 0, pace: "gallop" }, async () => {
    for (let reply = 0; reply < 5; reply++) {
      const { bar, timeOf } = await listen(250);
      await tapAt(bar.map(timeOf));
      await runUntil(timeOf(9) + 3000);
    }

    const pressed = now;
    await tapAt([pressed, pressed + 100], pressPointer, lateness);
    await runUntil(pressed + 2000);
    const { left, sampleAt } = await recording();
    const heard = loudness(left.subarray(sampleAt(pressed + 650), sampleAt(pressed + 1650)));
    expectSame(Math.round(heard / oneFanfare), 1);
  });
}

runCases();
