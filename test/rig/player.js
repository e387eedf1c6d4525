// Steps that the cases share.

const allSteps = [0, 1, 2, 3, 4, 5, 6, 7];
const lane = (name) => allSteps.filter((step) => document.querySelector(`.lane.${name} .slapped:nth-child(${step + 1})`));
const coaching = () => document.querySelector(".coaching").textContent;
const checkBeats = (start) => [0, 1, 2, 4, 5, 6, 8, 9, 10, 12, 13, 14].map((beat) => start + 1500 + beat * 750);

const pressPointer = (time) => report("#slap", PointerEvent, "pointerdown", time);

// Starts a turn, and waits until Mabel has played. `timeOf` counts steps from the start of your bar.
async function listen(stepLength) {
  const start = now;
  const timeOf = (step) => start + (20 + step) * stepLength;
  await pressPointer(start);
  await runUntil(timeOf(-2));
  expectSame(lane("hers").length, 4);
  return { start, bar: lane("hers"), timeOf };
}

async function tapAt(times, press = pressPointer, reportedAfter = 0) {
  for (const time of times) {
    await runUntil(time + reportedAfter);
    await press(time);
  }
}

async function click(...names) {
  for (const name of names) {
    await report(`button[aria-label="${name}"]`, PointerEvent, "click", now);
    await runUntil(now + 100);
  }
}

const finger = (name) => report("#slap", PointerEvent, name, now, { pointerType: "touch" });
