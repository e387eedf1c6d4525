// This loads ahead of the page. It takes over the clock, the timers, the frames and the audio device, so that no
// case depends on the machine's speed. All times are in milliseconds.

// The clock starts well after zero, so that the page can't confuse it with the audio clock.
let now = 100_000;
const frameRequests = new Map();
let requestCount = 0;

performance.now = () => now;
window.cancelAnimationFrame = (id) => frameRequests.delete(id);
window.requestAnimationFrame = (draw) => {
  frameRequests.set(++requestCount, draw);
  return requestCount;
};

const timers = new Map();
window.clearTimeout = (id) => timers.delete(id);
window.setTimeout = (run, wait = 0) => {
  timers.set(++requestCount, { run, time: now + wait });
  return requestCount;
};

const settle = () => scheduler.postTask(() => {});

// Frames come unevenly, as they do on a busy machine.
let frameGaps = [17, 180, 33, 90];
let frameCount = 0;

async function runUntil(time) {
  while (now < time) {
    const frame = Math.min(time, now + frameGaps[frameCount++ % frameGaps.length]);
    await runTimers(frame);
    await frameAt(frame);
  }
}

async function runTimers(until) {
  for (;;) {
    const [id, timer] = [...timers].sort(([, a], [, b]) => a.time - b.time)[0] ?? [];
    if (!timer || timer.time > until) return;
    timers.delete(id);
    now = Math.max(now, timer.time);
    timer.run();
    await settle();
  }
}

// A frame's stamp is earlier than the clock if the page was held up after the frame began.
async function frameAt(time, stamp = time) {
  now = time;
  const due = [...frameRequests.values()];
  frameRequests.clear();
  for (const draw of due) draw(stamp);
  await settle();
}

// Gives the page an event now, which happened at `time`.
async function report(target, Kind, name, time, details = {}) {
  const event = new Kind(name, { bubbles: true, cancelable: true, ...details });
  Object.defineProperty(event, "timeStamp", { value: time });
  document.querySelector(target).dispatchEvent(event);
  await settle();
}

// The page's nodes are the browser's own, but they play into a recording.
// With a buffer, the audio clock stands still and then jumps a whole buffer ahead, as a real one does.
// It can be caught in mid-jump. It may run at a speed of its own, and stop for a while.
const device = {
  context: null,
  allowsSound: true,
  timeToStart: 0,
  startedAt: null,
  state: null,
  buffer: 0,
  speed: 1,
  stoppedAt: null,
  lost: 0,
  starts: [],
};
const samplesPerMs = 48;

window.AudioContext = class extends OfflineAudioContext {
  constructor() {
    super(2, 60_000 * samplesPerMs, 1000 * samplesPerMs);
    device.context = this;
    if (device.allowsSound) device.startedAt = now + device.timeToStart;
  }

  get state() {
    return device.state ?? (device.startedAt === null || now < device.startedAt ? "suspended" : "running");
  }

  get currentTime() {
    if (device.startedAt === null || now < device.startedAt) return 0;
    const played = ((device.stoppedAt ?? now) - device.startedAt - device.lost) * device.speed;
    if (!device.buffer) return played / 1000;
    const buffers = Math.floor(played / device.buffer) + Math.min(1, (played % device.buffer) / (device.buffer / 100));
    return (buffers * device.buffer) / 1000;
  }

  async resume() {
    if (!device.allowsSound) throw new DOMException("No sound yet.", "NotAllowedError");
    device.startedAt ??= now + device.timeToStart;
    if (now < device.startedAt) await new Promise((resolve) => setTimeout(resolve, device.startedAt - now));
  }
};

// A recording could start a sound in the past, but a real device can't.
const startSource = AudioBufferSourceNode.prototype.start;
AudioBufferSourceNode.prototype.start = function (when = 0, ...rest) {
  const start = Math.max(when, this.context.currentTime);
  const time = device.startedAt + device.lost + (start * 1000) / device.speed;
  device.starts.push({ length: Math.round(this.buffer.duration * 1000), time, isAhead: when > this.context.currentTime });
  startSource.call(this, start, ...rest);
};

// When each sound of one length began. Her slaps are as long as yours, but are asked for ahead.
const lengths = { cluck: 150, cowbell: 200, slap: 250, chug: 300 };
const startsOf = (sound) => device.starts.filter(({ length }) => length === lengths[sound]).map(({ time }) => time);

// All that has come out of the speakers so far. A case can ask for this only once.
async function recording() {
  const sound = await device.context.startRendering();
  const sampleAt = (time) => (time - device.startedAt) * samplesPerMs;
  const [left, right] = [0, 1].map((side) => sound.getChannelData(side).subarray(0, sampleAt(now)));
  return { left, right, sampleAt };
}

const loudness = (samples) => Math.sqrt(samples.reduce((sum, level) => sum + level ** 2, 0) / samples.length);

// How strong one pitch is, in the 50 ms from `time`.
function strengthOf(hertz, time, { left, sampleAt }) {
  const samples = left.subarray(sampleAt(time), sampleAt(time + 50));
  const turn = (2 * Math.PI * hertz) / (1000 * samplesPerMs);
  const along = (wave) => samples.reduce((sum, level, i) => sum + level * wave(turn * i), 0);
  return (2 * Math.hypot(along(Math.sin), along(Math.cos))) / samples.length;
}

// When each slap began. Mabel is on the right and you're on the left, while the tractor and the count
// are in the middle, so taking one side from the other leaves just the slaps.
function slapsIn({ left, right }) {
  const slaps = { hers: [], yours: [] };
  let lastLoud = -Infinity;
  for (let i = 0; i < left.length; i++) {
    if (Math.abs(right[i] - left[i]) < 0.02) continue;
    if (i - lastLoud > 40 * samplesPerMs) {
      const crack = (side) => loudness(side.subarray(i, i + 5 * samplesPerMs));
      slaps[crack(right) > crack(left) ? "hers" : "yours"].push(device.startedAt + Math.round(i / samplesPerMs));
    }
    lastLoud = i;
  }
  return slaps;
}

// Each case gets a fresh page, with its own saved profile. The address says which case is next.
const caseIndex = Number(location.search.slice(1));
const cases = [];
const problems = [];

function test(title, profile, play) {
  if (cases.length === caseIndex) {
    localStorage.clear();
    localStorage.setItem("profile", JSON.stringify(profile));
  }
  cases.push({ title, play });
}

function expectSame(actual, wanted) {
  const [got, expected] = [JSON.stringify(actual), JSON.stringify(wanted)];
  if (got !== expected) problems.push(`got ${got}, but expected ${expected}`);
}

function expectNear(actual, wanted, tolerance) {
  const isNear = actual.length === wanted.length && actual.every((value, i) => Math.abs(value - wanted[i]) <= tolerance);
  if (!isNear) problems.push(`got ${actual.map(Math.round)}, but expected ${wanted}, to within ${tolerance}`);
}

// The page logs a panic, and carries on.
console.error = (...parts) => problems.push(parts.join(" "));
addEventListener("error", (event) => problems.push(event.message));
addEventListener("unhandledrejection", (event) => problems.push(`${event.reason}`));

addEventListener("load", async () => {
  const { title, play } = cases[caseIndex];
  const isLast = caseIndex === cases.length - 1;
  while (!document.querySelector("#slap")) await settle();
  await runUntil(now + 500);
  await play().catch((error) => problems.push(error.stack));
  await fetch("/report", { method: "POST", body: JSON.stringify({ title, problems, isLast }) });
  if (!isLast) location.search = caseIndex + 1;
});
