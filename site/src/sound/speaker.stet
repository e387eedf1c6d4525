// Plays sounds through Web Audio. It's a port so that a test can listen in.
import browser
import ./clock { AudioClock }
import ./synth { Sound, sample_rate }

pub port Speaker {
  // A browser allows sound only after a click or a key press, so this is called at each of them.
  wake()
  is_awake() -> Bool

  // The time is in milliseconds, on the clock that stamps frames and events.
  play(sound: Sound, time: Int)
}

// A sound that keeps time is left out if it's more than this many milliseconds overdue.
const most_overdue = 40.0

var audio: AudioContext? = none
var buffers: List<AudioBuffer> = []
var audio_clock = AudioClock()

pub data WebSpeaker {}

pub WebSpeaker is Speaker {
  fn wake(self) { start_audio() }
  fn is_awake(self) -> Bool { has_started() }
  fn play(self, sound: Sound, time: Int) { play_buffer(sound, time) }
}

action start_audio() {
  overlap if running

  if @audio is none and window.supports("AudioContext") {
    @audio = AudioContext(latency_hint: AudioContextLatencyCategory.interactive)
    for sound in Sound.all {
      @buffers.push(render(sound))

      // Rendering takes a while, and the first beat is soon.
      observe_clock()
    }
  }

  context = @audio else return

  // If the browser refuses, the game can still be played by eye, and the next press asks again.
  if context.state != :running {
    await context.resume() catch _ { return }
  }

  study_clock()
}

// A study looks often enough to come within a few milliseconds of a jump. It lasts for 400 ms or
// more, which takes in two jumps even with a buffer of 171 ms.
const study_gap = 5ms
const sightings_per_study = 80

// Frames may be too few to catch the audio clock's jumps, or may keep in step with them.
action study_clock() {
  restart if running

  for _ in 0..sightings_per_study {
    observe_clock()
    await sleep(study_gap)
  }
}

fn is_running() -> Bool { @audio is some(context) and context.state == :running }

// A context may say that it's running well before its device has started.
fn has_started() -> Bool {
  is_running() and @audio is some(context) and context.current_time > 0.0
}

fn observe_clock() {
  context = @audio else return
  if not is_running() { return @audio_clock.forget() }
  @audio_clock.observe(context.current_time * 1000.0, window.performance.now())
}

task follow_clock {
  run while @audio is not none

  loop {
    _ = await Window.next_frame()
    observe_clock()
  }
}

fn render(sound: Sound) -> AudioBuffer {
  samples = sound.samples()
  buffer = AudioBuffer(length: samples.size, sample_rate: sample_rate)
  buffer.copy_to_channel(samples, 0)
  buffer
}

fn play_buffer(sound: Sound, time: Int) {
  context = @audio else return

  // Sounds given to a suspended context would all come out together when it resumed.
  if not is_running() { return }
  observe_clock()
  ms_ahead = F64(time) - window.performance.now()
  if sound.keeps_time and ms_ahead < -most_overdue { return }
  buffer = @buffers.get(Int(sound)) else panic("each sound is rendered as the context is made")
  source = AudioBufferSourceNode(context, buffer: buffer)
  panner = StereoPannerNode(context, pan: sound.pan)
  source.connect(panner)
  panner.connect(context.destination)
  if sound.keeps_time {
    source.start(max(0.0, F64(time) + @audio_clock.lead()) / 1000.0)
  } else {
    source.start(context.current_time + max(0.0, ms_ahead) / 1000.0)
  }
}
