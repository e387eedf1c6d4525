// One turn: two beats to settle, Mabel's bar, a bar that counts you in, and then your own.
import ./bar { Bar, Reply }
import ./delay { Delay }
import ./grid { Grid }
import ./pattern { Pattern, Step, steps_per_bar }
import ./reading { Reading, read_reply, slips }
import ./time { Stamp, StepLength }

// A turn's steps are numbered from the start of your bar, so the earlier parts are negative.
pub const count_in_step = -steps_per_bar
pub const her_first_step = count_in_step - steps_per_bar
pub const first_step = her_first_step - 4

// Judging waits for a spare step, since a busy browser can report a tap well after it happened.
const judging_step = steps_per_bar + 1

// You listen from the press until the end of Mabel's bar. There's no step until she begins.
pub type Part = listening(Step?) | count_in(beats_left: Int) | yours(Step) | judging

// A lesson's stages, each of which gives less help than the last.
pub table Stage | label: Str {
  with_hen      | "With the hen"
  from_her_bar  | "From her bar"
  by_ear        | "By ear"
}

pub data Turn {
  bar: Bar,
  wanted: Reply,
  grid: Grid,
  delay: Delay,

  // How long the picture is held back, so that it keeps in step with a slow speaker.
  picture_delay: Delay,

  // A try in practice has the help of one stage. A turn in a story has none.
  help: Stage? = none,
  taps: List<Stamp> = [],
}

pub fn grid_for_turn(start: Stamp, step_length: StepLength) -> Grid {
  Grid { start: start - first_step * step_length, step_length }
}

// The part of the turn that's drawn.
pub fn Turn.part(self, now: Stamp) -> Part {
  claim every step: Step {
    (result == :yours(step)) == @grid.owns(step, now - @picture_delay)
  }

  claim every step: Step {
    (result == :listening(step)) == @grid.owns(step - 16, now - @picture_delay)
  }

  claim every step: Step {
    if @grid.owns(step - 8, now - @picture_delay) { result == :count_in(4 - step / 2) }
  }

  step = @grid.nearest(now - @picture_delay)
  if step < her_first_step { return :listening(none) }
  if step < count_in_step { return :listening(step - her_first_step) }
  if step < 0 { return :count_in((1 - step) / 2) }
  if step < steps_per_bar { :yours(step) } else { :judging }
}

// A tap outside your bar isn't kept.
pub fn Turn.tap(edit self, time: Stamp) {
  if @grid.step_at(time - @delay) is not none { @taps.push(time) }
}

pub fn Turn.is_over(self, now: Stamp) -> Bool {
  // However slow the device is, your bar is never cut short, and you wait for just the spare step.
  claim result == (2 * (now - @delay - @grid.start) >= 17 * @grid.step_length)

  @grid.nearest(now - @delay) >= judging_step
}

pub fn Turn.played(self) -> Pattern {
  claim every step in 0..steps_per_bar {
    result.has(step) == any tap in @taps { @grid.owns(step, tap - @delay) }
  }

  @grid.snap(@taps, @delay)
}

pub fn Turn.reading(self) -> Reading { read_reply(@bar, @played()) }

pub fn Turn.passes(self) -> Bool {
  claim result == (@played().distance(@wanted.to(@bar)) <= 1)

  // Practice never passes something that Mabel wouldn't take for that reply in a story.
  claim if result { @reading() == :understood(@wanted) }

  slips(@bar, @played(), @wanted) <= 1
}

// How Mabel takes what you played.
pub type Reaction = welcome | surprising | puzzling

// In a story she welcomes anything that she takes for the wanted reply, and in a try only a pass.
pub fn Turn.reaction(self) -> Reaction {
  claim (result == :puzzling) == (read_reply(@bar, @played()) is :tie | :distant)
  claim (result == :welcome)
    == if @help is none {
      read_reply(@bar, @played()) == :understood(@wanted)
    } else {
      @played().distance(@wanted.to(@bar)) <= 1
    }

  :understood(reply) = @reading() else return :puzzling
  is_welcome = if @help is none { reply == @wanted } else { @passes() }
  if is_welcome { :welcome } else { :surprising }
}

// This is the whole way from taps to meaning, at any pace and with any delay.
pub proof fn a_reply_in_time_is_understood(turn: Turn, meant: Reply) {
  require every step in 0..steps_per_bar {
    meant.to(turn.bar).has(step) == any tap in turn.taps { turn.grid.owns(step, tap - turn.delay) }
  }

  claim turn.played() == meant.to(turn.bar)
  claim read_reply(turn.bar, turn.played()) == :understood(meant)
}
