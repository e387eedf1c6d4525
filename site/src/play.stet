// The game that's on the screen, and the clock that moves it.
import ./rules/bar { Bar, Reply, bars_per_level }
import ./rules/delay { Delay }
import ./rules/game { Game, Setup }
import ./rules/lesson { Lesson }
import ./rules/time { Stamp }
import ./saved
import ./sound/score { lookahead }
import ./sound/speaker { Speaker }
import ./sound/synth { Sound }
import ./stories/stories { Story }
import ./yard/acting { Slap }

// The kept story is read only as the page opens, so another tab's can't replace this one.
pub var current = Game.reopen(saved.kept_story) else Game(:ladder)

// This is in milliseconds, on the clock that stamps frames and events.
pub var now: Stamp = 0

pub var last_slap: Slap? = none
var cued_until = 0

type Hearing = silent | starting | steady

var hearing = Hearing.silent

// Whether the finger that began the turn or the sound check is still down.
var is_held = false

pub live is_resting = @now < @current.rests_until

fn whole_ms(stamp: F64) -> Stamp {
  ms = stamp.round().to_int() else panic("a time stamp isn't finite")
  Stamp.of(ms) else panic("a time stamp is thousands of years out")
}

pub spec fn is_time_of(time: Int, stamp: F64) -> Bool { stamp.round().to_int() == time }

// A press counts from when it happened, and not from when its handler got to run.
pub fn press(stamp: F64) {
  claim Game.press.calls.size == 1
  claim before Game.press(_, given, _) { is_time_of(given, stamp) }

  // It's given the delay and the pace that are saved.
  claim before Game.press(_, _, chosen) {
    chosen.delay == old saved.profile.delay
      and chosen.is_delay_by_eye == old saved.profile.is_delay_by_eye
      and chosen.step_length == old saved.profile.pace.step_length
  }

  claim if old @current.practice is not none { saved.keep_story never called }

  setup = Setup {
    delay: saved.profile.delay,
    is_delay_by_eye: saved.profile.is_delay_by_eye,
    step_length: saved.profile.pace.step_length,
    luck: Random.below(bars_per_level),
  }

  time = whole_ms(stamp)
  @is_held = false
  had_ended = @current.phase is :ended
  @current.press(time, setup)

  // If this press was reported late, its fanfare falls in a stretch that has been cued already.
  if @current.phase is :ended and not had_ended { @cued_until = time }

  // Leaving an ending starts the next story.
  if had_ended and @current.phase is not :ended { saved.keep_story(@current.talk) }
  @last_slap = Slap { time, is_right: not (@last_slap?.is_right else false) }
  Speaker.wake()
  sound(:your_slap, time)
}

pub fn touch(stamp: F64) {
  was_under_way = @current.phase is :playing(_) | :checking(_)
  press(stamp)
  @is_held = not was_under_way
}

// A finger only earns the right to make sound as it lifts.
pub fn lift() {
  @is_held = false
  Speaker.wake()
}

pub fn start_story(story: Story) {
  @current.start_story(story)
  saved.keep_story(@current.talk)
}

pub fn start_lesson(lesson: Lesson) { @current.start_lesson(lesson) }
pub fn start_rehearsal(bar: Bar, reply: Reply) { @current.start_rehearsal(bar, reply) }
pub fn end_practice() { @current.end_practice() }

pub fn interrupt() { @current.interrupt() }

pub fn start_check(stamp: F64) {
  Speaker.wake()
  @current.start_check(whole_ms(stamp))
}

// A delay that's set by hand takes the place of a sound check, even one that's being asked for.
pub fn set_delay_by_hand(delay: Delay) {
  @current.skip_confirming()
  set_delay(delay)
}

fn set_delay(delay: Delay) { saved.set_delay(delay, not can_be_heard()) }

fn can_be_heard() -> Bool { saved.profile.has_sound and Speaker.is_awake() }

// Until the sound starts, it can't be told from sound that's refused, so play goes on by eye.
fn wait_for_sound() {
  if not can_be_heard() {
    @hearing = :silent
    if @is_held and saved.profile.has_sound { @current.wait_for_sound(@now) }
  } else if @hearing != :steady {
    // This takes two frames, since the first may be stamped from before the stall that starts it.
    @hearing = if @hearing == :silent { :starting } else { :steady }
    @current.wait_for_sound(@now)
  }
}

fn sound(which: Sound, time: Int) {
  if saved.profile.has_sound { Speaker.play(which, time) }
}

fn cue_sounds() {
  // What's still ahead is left for the sound to catch, if it starts.
  if @hearing == :silent {
    @cued_until = max(@cued_until, @now)
    return
  }

  for cue in score.cues(@current) {
    if max(@cued_until, @now - lookahead) < cue.time <= @now + lookahead {
      sound(cue.sound, cue.time)
    }
  }

  @cued_until = @now + lookahead
}

task keep_time {
  loop {
    time = whole_ms(await Window.next_frame())
    @now = time
    wait_for_sound()
    match @current.tick(time) {
      some(:measured(delay)) => set_delay(delay)
      some(:judged) => saved.keep_story(@current.talk)
      some(:reached_ending) => {
        saved.add_ending(@current.talk.story, @current.talk.drift)
        saved.keep_story(@current.talk)
      }
      some(:earned(rosette)) => saved.add_rosette(rosette)
      none => {}
    }

    cue_sounds()
  }
}

// A finished story may have been kept when its ending couldn't be.
task recover_ending {
  if @current.talk.is_over() { saved.add_ending(@current.talk.story, @current.talk.drift) }
}

// A hidden tab gets no frames, so it would be judged on a bar that nobody heard.
task stop_when_hidden {
  loop {
    await Window.wait_for(["visibilitychange"])
    @current.interrupt()
  }
}
