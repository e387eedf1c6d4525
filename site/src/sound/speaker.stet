// Plays sounds through Web Audio. It's a port so that a test can listen in.
import browser
import ./synth { Sound, sample_rate }

pub port Speaker {
  // A browser allows sound only after a click or a key press, so this is called at each of them.
  wake()
  is_awake() -> Bool

  // The time is in milliseconds, on the clock that stamps frames and events.
  play(sound: Sound, time: Int)
}

var audio: AudioContext? = none
var buffers: List<AudioBuffer> = []

pub data WebSpeaker {}

pub WebSpeaker is Speaker {
  fn wake(self) { start_audio() }
  fn is_awake(self) -> Bool { is_running() }
  fn play(self, sound: Sound, time: Int) { play_buffer(sound, time) }
}

action start_audio() {
  overlap if running

  if @audio is none and window.supports("AudioContext") {
    @audio = AudioContext(latency_hint: AudioContextLatencyCategory.interactive)
    @buffers = Sound.all.map(render)
  }

  context = @audio else return

  // If the browser refuses, the game can still be played by eye, and the next press asks again.
  if context.state != :running {
    await context.resume() catch _ {}
  }
}

fn is_running() -> Bool { @audio is some(context) and context.state == :running }

fn render(sound: Sound) -> AudioBuffer {
  samples = sound.samples()
  buffer = AudioBuffer(length: samples.size, sample_rate: sample_rate)
  buffer.copy_to_channel(samples, 0)
  buffer
}

fn play_buffer(sound: Sound, time: Int) {
  context = @audio else return

  // Sounds given to a suspended context would all come out together when it resumed.
  if not is_running() { return }
  buffer = @buffers.get(Int(sound)) else panic("each sound is rendered as the context is made")
  source = AudioBufferSourceNode(context, buffer: buffer)
  panner = StereoPannerNode(context, pan: sound.pan)
  source.connect(panner)
  panner.connect(context.destination)
  seconds_ahead = max(0.0, F64(time) - window.performance.now()) / 1000.0
  source.start(context.current_time + seconds_ahead)
}
