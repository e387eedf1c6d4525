// Says which sounds belong to the game's present phase, and when each is due.
import ../rules/check { Check }
import ../rules/delay { check_slap_time, check_slaps }
import ../rules/game { Game, Verdict, rest }
import ../rules/pattern { steps_per_bar }
import ../rules/time { Planned, Time }
import ../rules/turn { Reaction, Turn, count_in_step, first_step, her_first_step }
import ./synth { Sound }

pub data Cue { time: Time, sound: Sound }

// A result's sound comes this many milliseconds after the result is shown.
const result_pause = 250

const patter_step = 130

pub spec fn slap_times(due: [Cue]) -> [Int] {
  due.filter(cue => cue.sound is :her_thump | :her_smack).map(cue => cue.time)
}

pub spec fn cluck_times(due: [Cue]) -> [Int] {
  due.filter(cue => cue.sound is :cluck).map(cue => cue.time)
}

pub fn cues(game: Game) -> List<Cue> {
  // The slaps that you hear are the bar that you're judged against, two bars ahead of yours.
  claim if game.phase is :playing(Turn { bar, grid, .. }) {
    slap_times(result) == bar.slaps().map(step => grid.start + (step - 16) * grid.step_length)
  }

  // In a sound check, they're four bars of three slaps and a rest, from the time that taps count
  // from.
  claim if game.phase is :checking(check) {
    slap_times(result) == range_list(0, 12).map(slap => check.first_beat + (slap + slap / 3) * 750)
  }

  // The hen clucks the reply that's being practiced, one bar ahead of yours, and is otherwise
  // silent.
  claim cluck_times(result) == match game.phase {
    :playing(Turn { bar, wanted, grid, help, .. }) if help == :with_hen =>
      wanted.to(bar).slaps().map(step => grid.start + (step - 8) * grid.step_length)
    else => []
  }

  result_time = game.result_at + result_pause
  match game.phase {
    :waiting => []
    :checking(check) => check_cues(check)
    :checked(_, :believed(_)) => [Cue { time: result_time, sound: :chime }]
    :checked(_, :unconfirmed(_) | :failed) => [Cue { time: result_time, sound: :puzzled_horn }]
    :playing(turn) => turn_cues(turn) + hen_cues(turn)
    :judged(verdict) => verdict_cues(verdict, result_time)
    :tried(_) if game.practice is some(practice) and practice.is_finished() => [
      Cue { time: result_time, sound: :fanfare },
    ]
    :tried(turn) => [Cue { time: result_time, sound: sound_for(turn.reaction()) }]
    :ended => [Cue { time: result_time, sound: :fanfare }]
  }
}

// She slaps one boot on the beats, and the other between them.
fn her_slap(step: Int, time: Time) -> Cue {
  Cue { time, sound: if step % 2 == 0 { :her_thump } else { :her_smack } }
}

fn check_cues(check: Check) -> List<Cue> {
  List.filled_by(check_slaps, slap => her_slap(slap % 3, check.first_beat + check_slap_time(slap)))
}

fn turn_cues(turn: Turn) -> List<Cue> {
  claim slap_times(result)
    == turn.bar.slaps().map(step => turn.grid.start + (step - 16) * turn.grid.step_length)
  claim cluck_times(result).is_empty()

  var due = turn.bar.slaps().map(step => her_slap(step, turn.grid.time_of(her_first_step + step)))
  spec hers = slap_times(due)
  for step in count_in_step..0 by 2 {
    invariant slap_times(due) == hers

    due.push(Cue { time: turn.grid.time_of(step), sound: :cowbell })
  }

  // The press that started the turn was its first beat.
  for step in first_step + 2..steps_per_bar by 2 {
    invariant slap_times(due) == hers

    sound: Sound = if step % 4 == 0 { :low_chug } else { :high_chug }
    due.push(Cue { time: turn.grid.time_of(step), sound })
  }

  due
}

fn hen_cues(turn: Turn) -> List<Cue> {
  claim slap_times(result).is_empty()
  claim cluck_times(result)
    == if turn.help == :with_hen {
      turn.wanted.to(turn.bar)
        .slaps()
        .map(step => turn.grid.start + (step - 8) * turn.grid.step_length)
    } else {
      []
    }

  if turn.help != :with_hen { return [] }
  turn.wanted.to(turn.bar).slaps().map(step => {
    Cue { time: turn.grid.time_of(count_in_step + step), sound: :cluck }
  })
}

table sound_for(reaction: Reaction) -> Sound {
  :welcome    => :chime
  :surprising => :slide_whistle
  :puzzling   => :puzzled_horn
}

// Her retort is a quick patter of the reply that she took yours to be.
fn verdict_cues(verdict: Verdict, time: Planned) -> List<Cue> {
  claim cluck_times(result).is_empty()

  result_cue = Cue { time, sound: sound_for(verdict.turn.reaction()) }
  :understood(reply) = verdict.exchange.reading() else return [result_cue]
  patter = reply.to(verdict.turn.bar).slaps()
  var due = patter.map(step => her_slap(step, time + rest + step * patter_step))
  due.push(result_cue)
  due
}
