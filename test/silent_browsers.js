#!/usr/bin/env -S python3 test/rig/run.py
// With no sound, the game is played by eye.

async function inSettings(change) {
  await report("[aria-label=Settings]", PointerEvent, "click", now);
  await runUntil(now + 100);
  await change();
  await report("dialog .primary", PointerEvent, "click", now);
  await runUntil(now + 100);
}

const switchSound = () => inSettings(() => report("[role=switch]", PointerEvent, "click", now));

// `startsDevice` says whether the audio device runs, even though nothing is played on it.
const silentBrowsers = [
  { fault: "refuses sound", arrange: () => (device.allowsSound = false) },
  { fault: "has no Web Audio", arrange: () => delete window.AudioContext },

  // A browser that never allows sound may never answer the request for it.
  { fault: "never starts its sound", arrange: () => (device.timeToStart = Infinity) },
  { fault: "has the sound off", arrange: switchSound, startsDevice: true },
];

for (const { fault, arrange, startsDevice = false } of silentBrowsers) {
  test(`the game can be played by eye in a browser that ${fault}`, { delay: 0 }, async () => {
    await arrange();
    const { bar, timeOf } = await listen(360);
    await tapAt(bar.map(timeOf));
    await runUntil(timeOf(9));
    expectSame(coaching(), "She heard “Agree”, loud and clear.");
    expectSame(Number.isFinite(device.startedAt), startsDevice);
    expectSame(device.starts, []);
  });
}

for (const { fault, arrange } of silentBrowsers) {
  test(`a first touch starts a turn, and silence gets a shrug, in a browser that ${fault}`, { delay: 0 }, async () => {
    await arrange();
    const touchAt = async (time) => {
      await runUntil(time);
      await finger("pointerdown");
      await runUntil(time + 100);
      await finger("pointerup");
    };

    const start = now;
    await touchAt(start);
    await runUntil(start + 18 * 360);
    for (const step of lane("hers")) await touchAt(start + (20 + step) * 360);
    await runUntil(start + 29 * 360);
    expectSame(coaching(), "She heard “Agree”, loud and clear.");
    await touchAt(now + 2000);
    await runUntil(now + 29 * 360);
    expectSame(coaching(), "She shrugs. Tap during your bar, after the count.");
  });
}

// Presses once, and then taps `after` each time that the page draws `cue`, until there's a result.
async function playByEye(cue, after) {
  const due = [];
  let seen = null;
  await pressPointer(now);
  while (/^(Tap along|Listen|Ready|Slap)/.test(document.querySelector("#slap").textContent)) {
    await frameAt(now + 20);
    const drawn = document.querySelector(cue);
    if (drawn && drawn !== seen) due.push(now + after);
    seen = drawn;
    if (due[0] <= now) await pressPointer(due.shift());
  }
  await runUntil(now + 3000);
}

const herHand = ".friend-mabel .smack";

async function expectUnderstoodByEye(stepLength, screenDelay) {
  for (const [cue, steps] of [[herHand, 16], [".reply-agree .slapped.lit", 0.5]]) {
    await playByEye(cue, steps * stepLength + screenDelay);
    expectSame(lane("yours"), lane("hers"));
    expectSame(coaching().split(".")[0], "She heard “Agree”, loud and clear");
  }
}

const waysToSetDelay = {
  measured: async (delay) => {
    await playByEye(herHand, delay);
    if (delay >= 600) await playByEye(herHand, delay);
  },
  "set by hand": (delay) =>
    inSettings(() => {
      document.querySelector("[type=range]").value = delay;
      return report("[type=range]", Event, "input", now);
    }),
};

for (const { fault, arrange } of silentBrowsers) {
  for (const [way, setDelay] of Object.entries(waysToSetDelay)) {
    for (const [pace, stepLength, delay] of [["gallop", 250, 180], ["amble", 460, 900]]) {
      test(`a screen's ${delay} ms, ${way}, is corrected in a browser that ${fault}`, { pace }, async () => {
        await arrange();
        await setDelay(delay);
        await expectUnderstoodByEye(stepLength, delay);
      });
    }
  }
}

test("a slow speaker's delay doesn't throw someone who watches, even once it's muted", {}, async () => {
  const start = now;
  await pressPointer(start);
  await tapAt(checkBeats(start).map((beat) => beat + 400));
  await runUntil(start + 17_000);
  await expectUnderstoodByEye(360, 0);
  await switchSound();
  await expectUnderstoodByEye(360, 0);
});
