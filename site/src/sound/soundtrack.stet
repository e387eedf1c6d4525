// Keeps the speaker in step with the game. It notices when the sound starts, and hands over each of
// the score's cues once. Times are in milliseconds.
import ../rules/game { Game }
import ../rules/time { Stamp }
import ../saved/profile
import ./score
import ./speaker { Speaker }
import ./synth { Sound }

// Sounds are handed over this early, so that a slow frame can't make one late.
const lookahead = 200

pub fn can_be_heard() -> Bool { profile.current.has_sound and Speaker.is_awake() }

fn play(sound: Sound, time: Int) {
  if profile.current.has_sound { Speaker.play(sound, time) }
}

// Whether the finger that began the turn or the sound check is still down.
var is_held = false

pub fn press(time: Stamp, is_first_finger: Bool) {
  @is_held = is_first_finger
  Speaker.wake()
  play(:your_slap, time)
}

// A finger only earns the right to make sound as it lifts.
pub fn lift() {
  @is_held = false
  Speaker.wake()
}

// Starting takes two frames, since the first may be stamped from before the stall that starts it.
type Hearing = silent | starting | steady

var hearing = Hearing.silent

// This is called once a frame. It returns whether the sound is only now starting, or may start once
// the finger lifts. Any other silence can't be told from a refusal, so play goes on by eye.
pub fn listen_for_start() -> Bool {
  if not can_be_heard() {
    @hearing = :silent
    return @is_held and profile.current.has_sound
  }

  was_steady = @hearing == :steady
  @hearing = if @hearing == :silent { :starting } else { :steady }
  not was_steady
}

// Each cue up to this time has been handed over, or has been missed.
var cued_until = 0
var latest_result = 0

// This is called once a frame, after the game has moved on.
pub fn cue(game: Game, now: Stamp) {
  // A new result has sounds that weren't in the score before, so cueing goes on from when it came.
  // That can be a while ago, since the press that brings one can be reported late.
  if game.result_at > @latest_result {
    @latest_result = game.result_at
    @cued_until = game.result_at
  }

  // What's still ahead is left for the sound to catch, if it starts.
  if @hearing == :silent {
    @cued_until = max(@cued_until, now)
    return
  }

  for due in score.cues(game) {
    if max(@cued_until, now - lookahead) < due.time <= now + lookahead { play(due.sound, due.time) }
  }

  @cued_until = now + lookahead
}
