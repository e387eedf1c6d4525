// What the page tests hear.
import ./sound/speaker { Speaker }
import ./sound/synth { Sound }

// A speaker whose calls a test can read back. The real one needs Chromium, and starts in real time,
// which would be at any moment of a test's own.
pub data Listener {}

pub Listener is Speaker {
  fn wake(self) {}
  fn is_awake(self) -> Bool { true }
  fn play(self, _sound: Sound, _time: Int) {}
}

pub const her_slaps: List<Sound> = [:her_thump, :her_smack]

pub fn sound_count() -> Int { Speaker.play.calls.size }

// Those of the sounds that tell of a result, leaving out the first `since` of all.
pub fn result_sounds(since: Int) -> List<Sound> {
  Speaker.play.calls[since..]
    .map(call => call.args.sound)
    .filter(sound => sound is :chime | :slide_whistle | :puzzled_horn | :fanfare)
}

// When these sounds were played, leaving out the first `since` of all. The times count from the
// first sound after those, such as the slap of a press.
pub fn times_of(sounds: [Sound], since: Int = 0) -> List<Int> {
  heard = Speaker.play.calls[since..].map(call => (call.args.sound, call.args.time))
  heard.filter(((sound, _)) => sounds.has(sound)).map(((_, time)) => time - heard[0].1)
}
