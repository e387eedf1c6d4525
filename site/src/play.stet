// The game that's on the screen, and the clock that moves it.
import ./rules/bar { Bar, Reply, bars_per_level }
import ./rules/delay { Delay }
import ./rules/game { Game, Setup }
import ./rules/lesson { Lesson }
import ./rules/time { Stamp }
import ./saved/kept_story
import ./saved/prizes
import ./saved/profile
import ./sound/soundtrack
import ./sound/speaker { Speaker }
import ./stories/stories { Story }
import ./yard/acting { Slap }

// The kept story is read only as the page opens, so another tab's can't replace this one.
pub var current = Game.reopen(kept_story.current) else Game(:ladder)

// This is in milliseconds, on the clock that stamps frames and events.
pub var now: Stamp = 0

pub var last_slap: Slap? = none

pub live is_resting = @now < @current.rests_until()

fn whole_ms(stamp: F64) -> Stamp {
  ms = stamp.round().to_int() else panic("a time stamp isn't finite")
  Stamp.of(ms) else panic("a time stamp is thousands of years out")
}

pub spec fn is_time_of(time: Int, stamp: F64) -> Bool { stamp.round().to_int() == time }

// A press counts from when it happened, and not from when its handler got to run.
pub fn press(stamp: F64, is_finger: Bool = false) {
  claim Game.press.calls.size == 1
  claim before Game.press(_, given, _) { is_time_of(given, stamp) }

  // It's given the delay and the pace that are saved.
  claim before Game.press(_, _, chosen) {
    chosen.delay == old profile.current.delay
      and chosen.is_delay_by_eye == old profile.current.is_delay_by_eye
      and chosen.step_length == old profile.current.pace.step_length
  }

  claim if old @current.practice is not none { kept_story.save never called }

  setup = Setup {
    delay: profile.current.delay,
    is_delay_by_eye: profile.current.is_delay_by_eye,
    step_length: profile.current.pace.step_length,
    luck: Random.below(bars_per_level),
  }

  time = whole_ms(stamp)
  was_under_way = @current.phase.is_under_way()
  had_ended = @current.phase is :ended
  @current.press(time, setup)

  // Leaving an ending starts the next story.
  if had_ended and @current.phase is not :ended { kept_story.save(@current.talk) }
  @last_slap = Slap { time, is_right: not (@last_slap?.is_right else false) }
  soundtrack.press(time, is_finger and not was_under_way)
}

pub fn start_story(story: Story) {
  @current.start_story(story)
  kept_story.save(@current.talk)
}

pub fn start_lesson(lesson: Lesson) { @current.start_lesson(lesson) }
pub fn start_rehearsal(bar: Bar, reply: Reply) { @current.start_rehearsal(bar, reply) }
pub fn end_practice() { @current.end_practice() }

pub fn interrupt() { @current.interrupt() }

pub fn start_check(stamp: F64) {
  Speaker.wake()
  @current.start_check(whole_ms(stamp))
}

// A delay that's set by hand takes the place of a sound check, even one that's being asked for.
pub fn set_delay_by_hand(delay: Delay) {
  @current.skip_confirming()
  set_delay(delay)
}

fn set_delay(delay: Delay) { profile.set_delay(delay, not soundtrack.can_be_heard()) }

task keep_time {
  loop {
    time = whole_ms(await Window.next_frame())
    @now = time
    if soundtrack.listen_for_start() { @current.begin_again_if_unheard(time) }
    match @current.tick(time) {
      some(:measured(delay)) => set_delay(delay)
      some(:judged) => kept_story.save(@current.talk)
      some(:reached_ending) => {
        prizes.add_ending(@current.talk.story, @current.talk.drift)
        kept_story.save(@current.talk)
      }
      some(:earned(rosette)) => prizes.add_rosette(rosette)
      none => {}
    }

    soundtrack.cue(@current, time)
  }
}

// A finished story may have been kept when its ending couldn't be.
task recover_ending {
  if @current.talk.is_over() { prizes.add_ending(@current.talk.story, @current.talk.drift) }
}

// A hidden tab gets no frames, so it would be judged on a bar that nobody heard.
task stop_when_hidden {
  loop {
    await Window.wait_for(["visibilitychange"])
    @current.interrupt()
  }
}
