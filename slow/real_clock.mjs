#!/usr/bin/env node
// Times the built page on Chromium's own audio clock, and under its own rule for allowing sound. It
// takes four minutes, and needs a quiet machine. Run `stet build` first.
import { spawn } from "node:child_process";
import fs from "node:fs";
import http from "node:http";
import os from "node:os";
import path from "node:path";
import { setTimeout as sleep } from "node:timers/promises";

const site = path.join(import.meta.dirname, "../site/tmp/site");
const kinds = { ".html": "text/html", ".js": "text/javascript", ".css": "text/css" };
const server = http.createServer((request, response) => {
  const file = path.join(site, request.url === "/" ? "index.html" : request.url);
  response.setHeader("content-type", kinds[path.extname(file)] ?? "text/plain");
  fs.readFile(file, (_, body) => response.end(body));
});
server.listen(0, "127.0.0.1");

const folder = fs.mkdtempSync(path.join(os.tmpdir(), "boots-"));
const flags = ["--headless", "--no-first-run", "--disable-background-networking", "--remote-debugging-pipe"];
flags.push("--autoplay-policy=document-user-activation-required", `--user-data-dir=${folder}`);
if (process.env.STET_NO_BROWSER_SANDBOX === "1") flags.push("--no-sandbox");
const stdio = ["ignore", "ignore", "ignore", "pipe", "pipe"];
const browser = spawn(process.env.CHROME_PATH ?? "chromium", flags, { stdio, detached: true });
process.on("exit", () => {
  process.kill(-browser.pid, "SIGKILL");
  fs.rmSync(folder, { recursive: true, force: true, maxRetries: 5 });
});

const waiting = [];
let unread = "";
browser.stdio[4].on("data", (chunk) => {
  const messages = (unread + chunk).split("\0");
  unread = messages.pop();
  for (const { id, result } of messages.map((text) => JSON.parse(text))) waiting[id]?.(result);
});

const send = (method, params, sessionId) =>
  new Promise((resolve) => browser.stdio[3].write(JSON.stringify({ id: waiting.push(resolve) - 1, method, params, sessionId }) + "\0"));

// This runs in the page. It notes when each sound that's asked for ahead will leave the speaker.
function listenIn(profile, buffer) {
  localStorage.setItem("profile", JSON.stringify(profile));
  window.sounds = [];
  window.AudioContext = class extends AudioContext {
    constructor() {
      super({ latencyHint: buffer / 1000 });
    }
  };

  addEventListener("pointerdown", (event) => (window.pressed = event.timeStamp));
  const start = AudioBufferSourceNode.prototype.start;
  AudioBufferSourceNode.prototype.start = function (when) {
    if (when > this.context.currentTime) sounds.push({ length: this.buffer.duration, when, context: this.context });
    start.call(this, when);
  };

  window.timesOf = (seconds) =>
    sounds.filter(({ length }) => length === seconds).map(({ when, context }) => {
      const { contextTime, performanceTime } = context.getOutputTimestamp();
      return (when - contextTime) * 1000 + performanceTime - pressed;
    });
}

async function onPhone(profile, buffer, play) {
  const { browserContextId } = await send("Target.createBrowserContext");
  const { targetId } = await send("Target.createTarget", { url: "about:blank", browserContextId });
  const { sessionId } = await send("Target.attachToTarget", { targetId, flatten: true });
  const tell = (method, params) => send(method, params, sessionId);
  await tell("Page.enable");
  await tell("Emulation.setDeviceMetricsOverride", { width: 360, height: 640, deviceScaleFactor: 1, mobile: true });
  await tell("Page.addScriptToEvaluateOnNewDocument", { source: `(${listenIn})(${JSON.stringify(profile)}, ${buffer})` });
  await tell("Page.navigate", { url: `http://127.0.0.1:${server.address().port}/` });
  await sleep(2000);
  const run = async (expression) => (await tell("Runtime.evaluate", { expression, returnByValue: true })).result.value;
  await play(run, async (hold) => {
    await run("sounds = []");
    await tell("Input.dispatchTouchEvent", { type: "touchStart", touchPoints: [{ x: 180, y: 590 }] });
    await sleep(hold);
    await tell("Input.dispatchTouchEvent", { type: "touchEnd", touchPoints: [] });
  });
  await send("Target.disposeBrowserContext", { browserContextId });
}

function expectNear(what, actual, wanted, tolerance) {
  const isNear = actual.length === wanted.length && actual.every((value, i) => Math.abs(value - wanted[i]) <= tolerance);
  console.log(isNear ? "ok:" : "FAILED:", what, actual.map(Math.round).join(" "));
  if (!isNear) process.exitCode = 1;
}

const gapsOf = (times) => times.slice(1).map((time, i) => time - times[i]);

// A sound is known by its length in seconds, as the table in site/src/sound/synth.stet gives it. Your
// own slaps are as long as hers, but aren't asked for ahead.
const lengths = { slap: 0.25, cluck: 0.15 };
const [slaps, clucks] = [`timesOf(${lengths.slap})`, `timesOf(${lengths.cluck})`];
const checkGaps = [750, 750, 1500, 750, 750, 1500, 750, 750, 1500, 750, 750];

// Chromium rounds these to 10, 41, 93 and 171 ms.
for (const buffer of [10, 40, 90, 170]) {
  await onPhone({ delay: 0, pace: "gallop" }, buffer, async (run, touch) => {
    for (const name of ["Practice", ...[2, 5, 6, 8].map((step) => `Slap on step ${step}`), "Rehearse your own bar with Object"]) {
      await run(`document.querySelector('[aria-label="${name}"]').click()`);
      await sleep(200);
    }

    const firsts = [];
    for (let turn = 0; turn < 3; turn++) {
      await touch(50);
      await sleep(9000);
      expectNear(`her gaps at ${buffer} ms:`, gapsOf(await run(slaps)), [250, 250, 750], 15);
      expectNear(`the hen's at ${buffer} ms:`, gapsOf(await run(clucks)), [250, 500, 250], 15);
      firsts.push((await run(slaps))[0]);
    }

    expectNear(`her first slap at ${buffer} ms varies by`, [Math.max(...firsts) - Math.min(...firsts)], [0], 30);
  });

  await onPhone({}, buffer, async (run, touch) => {
    await touch(2500);
    await sleep(14_000);
    expectNear(`a check's gaps at ${buffer} ms, after a long touch:`, gapsOf(await run(slaps)), checkGaps, 15);
  });
}

for (const [pace, hold] of [["trot", 1200], ["gallop", 700], ["gallop", 3000]]) {
  await onPhone({ delay: 0, pace }, 10, async (run, touch) => {
    await touch(hold);
    await sleep(5000);
    expectNear(`her slaps at ${pace}, after a touch of ${hold} ms:`, [(await run(slaps)).length], [4], 0);
  });
}

process.exit();
