// Lays a bar out in time, and turns taps into a pattern. All times are in milliseconds.
import ./delay { Delay }
import ./pattern { Pattern, Step, silence, steps_per_bar }
import ./time { Planned, Stamp, StepLength, Time }

pub data Grid { start: Planned, step_length: StepLength }

pub fn Grid.time_of(self, step: Int) -> Int {
  require -100 <= step <= 100

  @start + step * @step_length
}

// Each step owns the time from half a step before it until half a step after it.
pub spec fn Grid.owns(self, step: Int, time: Int) -> Bool {
  -@step_length <= 2 * (time - @start - step * @step_length) < @step_length
}

// The nearest step, counting on past both ends of the bar.
pub fn Grid.nearest(self, time: Time) -> Int {
  claim @owns(result, time)

  (2 * (time - @start) + @step_length).floor_div(2 * @step_length)
}

pub fn Grid.step_at(self, time: Time) -> Step? {
  claim every step in 0..steps_per_bar { (result == step) == @owns(step, time) }

  Step.of(@nearest(time))
}

// Takes the delay off each tap, and moves it to the nearest step. Taps outside the bar are dropped.
pub fn Grid.snap(self, taps: [Stamp], delay: Delay) -> Pattern {
  claim every step in 0..steps_per_bar {
    result.has(step) == any tap in taps { @owns(step, tap - delay) }
  }

  var played = silence
  for tap in taps {
    if @step_at(tap - delay) is some(step) { played = played.with_slap(step) }
  }

  played
}

// A device that holds every tap back by the same time gives the same pattern as one that doesn't.
pub proof fn a_steady_delay_changes_nothing(
  grid: Grid,
  prompt: [Stamp],
  late: [Stamp],
  delay: Delay,
) {
  require late.size == prompt.size
  require every i in 0..late.size { late[i] == prompt[i] + delay }
  claim grid.snap(late, delay) == grid.snap(prompt, 0)
}
