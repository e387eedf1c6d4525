// built_page.py runs these in the built page, with the helpers in rig.js.

const allSteps = [0, 1, 2, 3, 4, 5, 6, 7];
const lane = (name) => allSteps.filter((step) => document.querySelector(`.lane.${name} .slapped:nth-child(${step + 1})`));
const coaching = () => document.querySelector(".coaching").textContent;
const checkBeats = (start) => [0, 1, 2, 4, 5, 6, 8, 9, 10, 12, 13, 14].map((beat) => start + 1500 + beat * 750);

const pressPointer = (time) => report("#slap", PointerEvent, "pointerdown", time);

// Starts a turn, and waits until Mabel has played. `timeOf` counts steps from the start of your bar.
async function listen(stepLength) {
  const start = now;
  const timeOf = (step) => start + (20 + step) * stepLength;
  await pressPointer(start);
  await runUntil(timeOf(-2));
  expectSame(lane("hers").length, 4);
  return { start, bar: lane("hers"), timeOf };
}

async function tapAt(times, press = pressPointer, reportedAfter = 0) {
  for (const time of times) {
    await runUntil(time + reportedAfter);
    await press(time);
  }
}

async function click(...names) {
  for (const name of names) {
    await report(`button[aria-label="${name}"]`, PointerEvent, "click", now);
    await runUntil(now + 100);
  }
}

test("the sound check's twelve slaps are heard on their beats", {}, async () => {
  const start = now;
  await pressPointer(start);
  await runUntil(start + 15_000);
  expectSame(slapsIn(await recording()), { hers: checkBeats(start), yours: [start] });
});

// The device adds the delay itself, so the page mustn't add it to the sound too.
for (const [pace, stepLength] of [["amble", 460], ["trot", 360], ["gallop", 250]]) {
  test(`at ${pace}, her bar is heard as it's drawn, and yours as it's tapped`, { pace, delay: 120 }, async () => {
    const { start, bar, timeOf } = await listen(stepLength);
    const taps = bar.map((step) => timeOf(step) + 120);
    await tapAt(taps);
    await runUntil(timeOf(8));
    expectSame(slapsIn(await recording()), { hers: bar.map((step) => timeOf(step - 16)), yours: [start, ...taps] });
  });
}

test("the cowbell is heard on the four beats of the count, and on no other", { delay: 0 }, async () => {
  const { timeOf } = await listen(360);
  await runUntil(timeOf(8));
  const sound = await recording();
  const steps = [...allSteps.map((step) => step - 8), ...allSteps];
  expectSame(steps.filter((step) => strengthOf(845, timeOf(step), sound) > 0.01), [-8, -6, -4, -2]);
});

// This overtone is the hen's alone.
const cluckPitch = 1400;

for (const [pace, stepLength] of [["amble", 460], ["gallop", 250]]) {
  test(`at ${pace}, the hen is heard on the reply's steps of the count, and isn't a slap`, { pace, delay: 120 }, async () => {
    await click("Practice", "Object, level 5");
    const { start, bar, timeOf } = await listen(stepLength);
    await runUntil(timeOf(8));
    const sound = await recording();
    const steps = [...allSteps.map((step) => step - 8), ...allSteps];
    const gaps = allSteps.filter((step) => !bar.includes(step));
    expectSame(steps.filter((step) => strengthOf(cluckPitch, timeOf(step), sound) > 0.01), gaps.map((step) => step - 8));
    expectSame(slapsIn(sound), { hers: bar.map((step) => timeOf(step - 16)), yours: [start] });
  });
}

test("your own bar is heard as it was set, with the hen's reply to it", { delay: 40 }, async () => {
  await click("Practice", "Slap on step 6", "Slap on step 8", "Rehearse your own bar with Object");
  const { start, timeOf } = await listen(360);
  await runUntil(timeOf(8));
  const sound = await recording();
  expectSame(allSteps.filter((step) => strengthOf(cluckPitch, timeOf(step - 8), sound) > 0.01), [1, 3, 6, 7]);
  expectSame(slapsIn(sound), { hers: [0, 2, 4, 5].map((step) => timeOf(step - 16)), yours: [start] });
});

const gapsOf = (times) => times.slice(1).map((time, i) => time - times[i]);
const spreadOf = (values) => Math.max(...values) - Math.min(...values);
const sixtyHertz = [17, 16, 17];

for (const buffer of [10, 41, 93, 171]) {
  test(`with a buffer of ${buffer} ms, her bar and the hen's are even, turn after turn`, { delay: 0, pace: "gallop" }, async () => {
    [device.buffer, frameGaps] = [buffer, sixtyHertz];
    await click("Practice", ...[2, 5, 6, 8].map((step) => `Slap on step ${step}`), "Rehearse your own bar with Object");
    const presses = [];
    for (let turn = 0; turn < 3; turn++) {
      presses.push((await listen(250)).start);
      await runUntil(now + 4000);
    }

    const [slaps, clucks] = [slapsIn(await recording()).hers, startsOf("cluck")];
    const inTurn = (times, press) => times.filter((time) => press < time && time < press + 6000);
    for (const press of presses) {
      expectNear(gapsOf(inTurn(slaps, press)), [250, 250, 750], 15);
      expectNear(gapsOf(inTurn(clucks, press)), [250, 500, 250], 15);
    }

    expectNear([spreadOf(presses.map((press) => inTurn(slaps, press)[0] - press))], [0], 30);
  });

  test(`with a buffer of ${buffer} ms, the sound check is even`, {}, async () => {
    [device.buffer, frameGaps] = [buffer, sixtyHertz];
    await pressPointer(now);
    await runUntil(now + 15_000);
    expectNear(gapsOf(slapsIn(await recording()).hers), gapsOf(checkBeats(0)), 15);
  });
}

// Plays a try of a lesson at Gallop, and gives how late each sound that keeps time came.
async function latenessInTry() {
  device.starts = [];
  const { bar, timeOf } = await listen(250);
  await runUntil(timeOf(9) + 1500);
  const beats = (first, count) => Array.from({ length: count }, (_, beat) => first + 2 * beat);
  const due = {
    slap: bar.map((step) => step - 16),
    cluck: bar.map((step) => step - 8),
    cowbell: beats(-8, 4),
    chug: beats(-18, 13),
  };

  return Object.entries(due).flatMap(([sound, steps]) => {
    // The first slap is your own press.
    const starts = startsOf(sound).slice(sound === "slap" ? 1 : 0);
    expectSame([sound, starts.length], [sound, steps.length]);
    return starts.map((time, i) => time - timeOf(steps[i]));
  });
}

let seed = 1;
const draw = (least, most) => least + ((seed = (seed * 48271) % 2147483647) % (most - least + 1));
const unevenFrames = () => Array.from({ length: 97 }, () => draw(8, 25));

// A buffer of 50 or 100 ms keeps in step with the frames, so they never see its other moments.
for (const buffer of [3, 20, 50, 100, 171, ...Array.from({ length: 7 }, () => draw(4, 171))]) {
  const slowness = draw(1, 4);
  const gaps = buffer % 50 ? unevenFrames().map((gap) => gap * slowness) : sixtyHertz;
  const speed = 1 + draw(-300, 300) / 1e6;
  test(`with a buffer of ${buffer} ms, every sound of a visit is equally late`, { delay: 0, pace: "gallop" }, async () => {
    [device.buffer, device.speed, frameGaps] = [buffer, speed, gaps];
    await click("Practice", "Agree, level 5");
    const tries = [await latenessInTry()];

    // The tab gets no frames for an hour, and then the device stops for a second.
    await frameAt(now + 3_600_000);
    tries.push(await latenessInTry());
    device.stoppedAt = now;
    await runUntil(now + 1000);
    [device.stoppedAt, device.lost] = [null, 1000];
    tries.push(await latenessInTry());
    expectNear([spreadOf(tries.flat())], [0], 15);
  });
}

// That's where they've always come on average, so it's in every delay that has been saved.
for (const buffer of [3, 10, 21]) {
  test(`with an ordinary buffer of ${buffer} ms, sounds come half a buffer late`, { delay: 0, pace: "gallop" }, async () => {
    [device.buffer, frameGaps] = [buffer, unevenFrames()];
    await click("Practice", "Agree, level 5");
    const lateness = await latenessInTry();
    expectNear([lateness.reduce((sum, late) => sum + late) / lateness.length], [buffer / 2], 4);
  });
}

test("slaps that fall due while the page is stalled aren't played afterward", {}, async () => {
  const beats = checkBeats(now);
  await pressPointer(now);
  await runUntil(beats[2]);
  await frameAt(beats[6] + 300);
  await runUntil(beats[11] + 500);
  expectSame(slapsIn(await recording()).hers, [...beats.slice(0, 3), ...beats.slice(7)]);
});

test("a slap that's held up by a short stall isn't played on the next step", { delay: 0, pace: "gallop" }, async () => {
  const firstSlap = now + 4 * 250;
  await pressPointer(now);
  await runUntil(firstSlap - 210);
  await frameAt(firstSlap + 190);
  await runUntil(firstSlap + 240);
  expectSame(slapsIn(await recording()).hers, []);
});

for (const [when, stampAge] of [["between frames", 0], ["within a frame", 200]]) {
  async function stallPast(time, lateness) {
    await runUntil(time - 210);
    await frameAt(time + lateness, time + lateness - stampAge);
  }

  test(`after a stall ${when}, a slap is heard within 40 ms of its time or not at all`, {}, async () => {
    const slaps = checkBeats(now).map((time, slap) => ({ time, lateness: slap * 20 }));
    await pressPointer(now);
    for (const { time, lateness } of slaps) await stallPast(time, lateness);
    await runUntil(now + 500);
    const prompt = slaps.filter(({ lateness }) => lateness <= 40);
    expectSame(slapsIn(await recording()).hers, prompt.map(({ time, lateness }) => time + lateness));
  });

  test(`after a stall ${when}, the count and the tractor aren't heard off the beat`, { delay: 0 }, async () => {
    const count = now + 12 * 360;
    await pressPointer(now);
    for (const beat of [0, 1, 2, 3]) await stallPast(count + beat * 720, 60 + beat * 40);
    await runUntil(count + 4 * 720 - 50);
    const { left, sampleAt } = await recording();
    expectSame(loudness(left.subarray(sampleAt(count))), 0);
  });
}

test("a phone's sound begins as the finger lifts, with nothing saved up", {}, async () => {
  const start = now;
  device.allowsSound = false;
  await pressPointer(start);
  await runUntil(start + 400);
  device.allowsSound = true;
  await report("#slap", PointerEvent, "pointerup", now);
  await runUntil(start + 15_000);
  expectSame(slapsIn(await recording()), { hers: checkBeats(start), yours: [] });
});

const finger = (name) => report("#slap", PointerEvent, name, now, { pointerType: "touch" });

// This is the first touch of a visit, in a browser that allows sound only once a finger lifts.
async function holdFirstTouch(length, timeToStart = 100) {
  [device.allowsSound, device.timeToStart] = [false, timeToStart];
  await finger("pointerdown");
  await runUntil(now + length);
  device.allowsSound = true;
  await finger("pointerup");
}

// Taps `after` each slap of hers that sounds, until there's a result. It returns how many did.
async function playByEar(after) {
  let tapped = 0;
  device.starts = [];
  const hers = () => device.starts.filter(({ length, isAhead }) => length === lengths.slap && isAhead);
  while (/^(Tap along|Listen|Ready|Slap)/.test(document.querySelector("#slap").textContent)) {
    const due = (hers()[tapped]?.time ?? Infinity) + after;
    await runUntil(Math.min(now + 50, Math.round(due)));
    if (now < Math.round(due)) continue;
    await finger("pointerdown");
    await finger("pointerup");
    tapped++;
  }
  return tapped;
}

async function expectAgreementByEar(stepLength) {
  expectSame(await playByEar(16 * stepLength + 40), 4);
  expectSame(coaching(), "She heard “Agree”, loud and clear.");
  expectSame(document.querySelectorAll(".transcript li").length, 1);
}

async function expectCheckByEar() {
  expectSame(await playByEar(40), 12);
  expectSame(coaching(), "Your taps arrive 40 ms late. That's now corrected.");
  const { delay, is_delay_by_eye } = JSON.parse(localStorage.getItem("profile"));
  expectSame([delay, is_delay_by_eye], [40, false]);
}

for (const [pace, stepLength, length] of [["trot", 360, 1200], ["gallop", 250, 700], ["gallop", 250, 3000]]) {
  test(`at ${pace}, her whole bar follows a first touch of ${length} ms`, { pace, delay: 40 }, async () => {
    await holdFirstTouch(length);
    await expectAgreementByEar(stepLength);
  });
}

test("a whole sound check follows a first touch of 2500 ms", {}, async () => {
  await holdFirstTouch(2500);
  await expectCheckByEar();
});

const firstPresses = [
  ["a turn at amble", { pace: "amble", delay: 40 }, () => expectAgreementByEar(460)],
  ["a turn at gallop", { pace: "gallop", delay: 40 }, () => expectAgreementByEar(250)],
  ["a sound check", {}, expectCheckByEar],
];

for (const [what, profile, expectAllHeard] of firstPresses) {
  // The longest holds outlast a turn and a sound check.
  for (const [longestHold, slowestStart] of [[100, 5000], [2000, 500], [8000, 2000], [16_000, 500], [40_000, 5000]]) {
    const [length, timeToStart] = [draw(longestHold / 2, longestHold), draw(0, slowestStart)];
    test(`all of ${what} is heard, after a touch of ${length} ms and a wait of ${timeToStart}`, profile, async () => {
      await holdFirstTouch(length, timeToStart);
      await expectAllHeard();
    });
  }

  test(`all of ${what} is heard, from a device that says it's running before it is`, profile, async () => {
    [device.state, device.timeToStart] = ["running", 2500];
    await pressPointer(now);
    await expectAllHeard();
  });

  // The frame that follows is stamped with a time from before the stall.
  test(`all of ${what} is heard, on a phone that takes two seconds over its first press`, profile, async () => {
    const start = now;
    await pressPointer(start);
    await frameAt(start + 2000, start);
    await expectAllHeard();
  });

  test(`all of ${what} is heard, after a call has taken the sound away in the middle`, profile, async () => {
    await pressPointer(now);
    await runUntil(now + 2000);
    [device.state, device.stoppedAt] = ["interrupted", now];
    await runUntil(now + 3000);
    [device.state, device.stoppedAt, device.lost] = [null, null, 3000];
    await expectAllHeard();
  });
}

const silentBrowsers = {
  "refuses sound": () => (device.allowsSound = false),
  "has no Web Audio": () => delete window.AudioContext,
};

for (const [fault, arrange] of Object.entries(silentBrowsers)) {
  test(`the game can be played by eye in a browser that ${fault}`, { delay: 0 }, async () => {
    arrange();
    const { bar, timeOf } = await listen(360);
    await tapAt(bar.map(timeOf));
    await runUntil(timeOf(9));
    expectSame(coaching(), "She heard “Agree”, loud and clear.");
    expectSame(device.startedAt, null);
  });
}

// A browser that never allows sound may never answer the request for it.
const waysToBeSilent = {
  ...silentBrowsers,
  "never starts its sound": () => (device.timeToStart = Infinity),
  "has the sound off": () => switchSound(),
};

for (const [fault, arrange] of Object.entries(waysToBeSilent)) {
  test(`a first touch starts a turn, and silence gets a shrug, in a browser that ${fault}`, { delay: 0 }, async () => {
    await arrange();
    const touchAt = async (time) => {
      await runUntil(time);
      await finger("pointerdown");
      await runUntil(time + 100);
      await finger("pointerup");
    };

    const start = now;
    await touchAt(start);
    await runUntil(start + 18 * 360);
    for (const step of lane("hers")) await touchAt(start + (20 + step) * 360);
    await runUntil(start + 29 * 360);
    expectSame(coaching(), "She heard “Agree”, loud and clear.");
    await touchAt(now + 2000);
    await runUntil(now + 29 * 360);
    expectSame(coaching(), "She shrugs. Tap during your bar, after the count.");
  });
}

test("the story goes on in a browser that refuses to store it", { delay: 0 }, async () => {
  Storage.prototype.getItem = Storage.prototype.setItem = () => {
    throw new DOMException("No storage.", "SecurityError");
  };

  for (let reply = 0; reply < 2; reply++) {
    const { bar, timeOf } = await listen(360);
    await tapAt(bar.map(timeOf));
    await runUntil(timeOf(9) + 3000);
  }

  expectSame(document.querySelector(".progress").textContent, "The Borrowed Ladder · 2 of 5 replies");
});

// Presses once, and then taps `after` each time that the page draws `cue`, until there's a result.
async function playByEye(cue, after) {
  const due = [];
  let seen = null;
  await pressPointer(now);
  while (/^(Tap along|Listen|Ready|Slap)/.test(document.querySelector("#slap").textContent)) {
    await frameAt(now + 20);
    const drawn = document.querySelector(cue);
    if (drawn && drawn !== seen) due.push(now + after);
    seen = drawn;
    if (due[0] <= now) await pressPointer(due.shift());
  }
  await runUntil(now + 3000);
}

const herHand = ".friend-mabel .smack";

async function expectUnderstoodByEye(stepLength, screenDelay) {
  for (const [cue, steps] of [[herHand, 16], [".reply-agree .slapped.lit", 0.5]]) {
    await playByEye(cue, steps * stepLength + screenDelay);
    expectSame(lane("yours"), lane("hers"));
    expectSame(coaching().split(".")[0], "She heard “Agree”, loud and clear");
  }
}

async function inSettings(change) {
  await report("[aria-label=Settings]", PointerEvent, "click", now);
  await runUntil(now + 100);
  await change();
  await report("dialog .primary", PointerEvent, "click", now);
  await runUntil(now + 100);
}

const switchSound = () => inSettings(() => report("[role=switch]", PointerEvent, "click", now));

const waysToSetDelay = {
  measured: async (delay) => {
    await playByEye(herHand, delay);
    if (delay >= 600) await playByEye(herHand, delay);
  },
  "set by hand": (delay) =>
    inSettings(() => {
      document.querySelector("[type=range]").value = delay;
      return report("[type=range]", Event, "input", now);
    }),
};

for (const [fault, arrange] of Object.entries({ ...silentBrowsers, "has the sound off": switchSound })) {
  for (const [way, setDelay] of Object.entries(waysToSetDelay)) {
    for (const [pace, stepLength, delay] of [["gallop", 250, 180], ["amble", 460, 900]]) {
      test(`a screen's ${delay} ms, ${way}, is corrected in a browser that ${fault}`, { pace }, async () => {
        await arrange();
        await setDelay(delay);
        await expectUnderstoodByEye(stepLength, delay);
      });
    }
  }
}

test("a slow speaker's delay doesn't throw someone who watches, even once it's muted", {}, async () => {
  const start = now;
  await pressPointer(start);
  await tapAt(checkBeats(start).map((beat) => beat + 400));
  await runUntil(start + 17_000);
  await expectUnderstoodByEye(360, 0);
  await switchSound();
  await expectUnderstoodByEye(360, 0);
});

// This is where a browser sends a key.
const focused = ":focus, body:not(:focus-within)";

const waysToPress = {
  "a pointer": pressPointer,
  "a click with no pointer": (time) => report("#slap", PointerEvent, "click", time),
  "Enter on the button": (time) => report("#slap", KeyboardEvent, "keydown", time, { key: "Enter" }),
  "Space on a fresh page": (time) => report(focused, KeyboardEvent, "keydown", time, { key: " " }),
};

// Each tap is reported 300 ms after it happened, which is most of a step, and several frames.
for (const [way, press] of Object.entries(waysToPress)) {
  test(`${way} counts from when it happened, in a turn`, { delay: 50 }, async () => {
    const { bar, timeOf } = await listen(360);
    await tapAt(bar.map((step) => timeOf(step) + 50), press, 300);
    await runUntil(timeOf(9));
    expectSame(lane("yours"), bar);
    expectSame(coaching(), "She heard “Agree”, loud and clear.");
  });

  test(`${way} counts from when it happened, in a sound check`, {}, async () => {
    const start = now;
    await press(start);
    await tapAt(checkBeats(start).map((beat) => beat + 100), press, 300);
    await runUntil(start + 15_000);
    expectSame(coaching(), "Your taps arrive 100 ms late. That's now corrected.");
    expectSame(JSON.parse(localStorage.getItem("profile")).delay, 100);
  });
}

// This is its loudness once your slaps have died away, when nothing else is sounding.
const oneFanfare = 0.055;

for (const lateness of [0, 300]) {
  test(`the fanfare plays once, if its press is reported ${lateness} ms late`, { delay: 0, pace: "gallop" }, async () => {
    for (let reply = 0; reply < 5; reply++) {
      const { bar, timeOf } = await listen(250);
      await tapAt(bar.map(timeOf));
      await runUntil(timeOf(9) + 3000);
    }

    const pressed = now;
    await tapAt([pressed, pressed + 100], pressPointer, lateness);
    await runUntil(pressed + 2000);
    const { left, sampleAt } = await recording();
    const heard = loudness(left.subarray(sampleAt(pressed + 650), sampleAt(pressed + 1650)));
    expectSame(Math.round(heard / oneFanfare), 1);
  });
}

runCases();
