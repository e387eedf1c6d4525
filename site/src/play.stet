// The game that's on the screen, and the clock that moves it.
import ./rules/bar { bars_per_level }
import ./rules/game { Game, Setup }
import ./saved

pub var current = Game(:ladder)

// This is in milliseconds, on the clock that stamps frames and events.
pub var now = 0

pub live is_resting = @now < @current.rests_until

fn whole_ms(stamp: F64) -> Int {
  stamp.round().to_int() else panic("a time stamp isn't finite")
}

// A press counts from when it happened, and not from when its handler got to run.
pub fn press(stamp: F64) {
  setup = Setup { delay: saved.profile.delay, step_length: 360, luck: Random.below(bars_per_level) }
  @current.press(whole_ms(stamp), setup)
}

task keep_time {
  loop {
    @now = whole_ms(await Window.next_frame())
    if @current.tick(@now) is some(:measured(delay)) { saved.set_delay(delay) }
  }
}

// A hidden tab gets no frames, so it would be judged on a bar that nobody heard.
task stop_when_hidden {
  loop {
    await Window.wait_for(["visibilitychange"])
    @current.interrupt()
  }
}
