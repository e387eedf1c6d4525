import ./grid { Grid }
import ./pattern { Pattern }
import ./time { Stamp }

// Plays the lesson's reply with this many of its slaps left out, and returns the try.
fn try_once(edit progress: Progress, luck: Luck, dropped: Int) -> Turn {
  bar = progress.draw_bar(luck)
  wanted = progress.lesson.reply
  grid = Grid { start: 0, step_length: 360 }
  taps: List<Stamp> = wanted.to(bar).slaps()[dropped..].map(step => grid.time_of(step))
  turn = Turn { bar, wanted, grid, delay: 0, picture_delay: 0, help: progress.help(), taps }
  progress.hear(turn)
  turn
}

test "five passes finish any lesson, even if the luck never changes" (lesson: Lesson, luck: Luck) {
  var progress = Progress(lesson), tries = List<Turn>()
  while not progress.is_finished() { tries.push(try_once(edit progress, luck, 1)) }
  expect tries.filter_map(turn => turn.help)
    == [:with_hen, :from_her_bar, :by_ear, :by_ear, :by_ear]
  expect Set.of(tries[2..].map(turn => turn.bar.bits)).size == 3
}

test "a lesson can draw each of the bars that a story would" (lesson: Lesson, luck: Luck) {
  var progress = Progress(lesson)
  expect progress.draw_bar(luck) == choose_bar(lesson.reply, lesson.level, luck)
}

type Outcome = flawless | one_slip | two_slips

// The model knows only how many passes have counted, and whether the last try was a miss.
test "a lesson agrees with a plain count of passes" (lesson: Lesson, tries: List<(Outcome, Luck)>) {
  var progress = Progress(lesson), counted = 0, was_miss = false, bars = List<Pattern>()
  for (outcome, luck) in tries {
    turn = try_once(edit progress, luck % 2, Int(outcome))
    expect turn.help == if was_miss { :with_hen } else { Stage.all[min(counted, 2)] }
    expect (bars.last() == turn.bar) == was_miss
    bars.push(turn.bar)
    if outcome == :two_slips {
      counted = min(counted, 2)
    } else if not was_miss or counted == 0 {
      counted += 1
    }

    was_miss = outcome == :two_slips
    expect progress.stage == Stage.all[min(counted, 2)] and progress.run.size == max(counted - 2, 0)
    expect progress.is_finished() == (counted == 5)
    if counted == 5 {
      expect Set.of(bars[bars.size - 3..]).size == 3
      return
    }
  }
}
