import ./bar { Luck }
import ./delay { Delay }

// These show that the promises' conditions can be met, at their very edges.

test "a sound check of just six taps finds the earliest delay, and the latest" {
  delay: Delay = each(-150, -1, 599, 600, 2500)
  taps =
    [0, 1, 2, 4, 5, 6].map(beat => Tap { time: 1500 + beat * 750 + delay, after_frame: 14_999 })
  setup = Setup { delay: none, step_length: 360, luck: 0 }
  var game = Game(:ladder)
  if delay >= 600 {
    expect tap_along(edit game, setup, 0, taps, delay, delay, 15_000) is none
  }

  expect tap_along(edit game, setup, 0, taps, delay, delay, 15_000) == :measured(delay)
}

// This tries every choice of slaps and rests to tap on, with two thirds of the taps on slaps.
test "wherever the stray taps fall, one sound check saves a short delay rightly or not at all" {
  delay: Delay = each(-150, 40, 599)
  setup = Setup { delay: none, step_length: 360, luck: 0 }
  for chosen in 0..1 << 16 {
    beats = List.filled_by(16, beat => beat).filter(beat => (chosen >> beat) % 2 == 1)
    on_slaps = beats.count(beat => beat % 4 != 3)
    if on_slaps < 6 or 3 * on_slaps < 2 * beats.size { continue }
    taps = beats.map(beat => Tap { time: 1500 + beat * 750 + delay, after_frame: 0 })
    news = fumble_along(Game(:ladder), setup, 0, taps, delay, delay, 15_000)
    expect news is none or news == :measured(delay)
  }
}

test "a reply that drags, and is reported at the last moment, is understood" (meant: Reply) {
  step_length = each(460, 360, 250)
  delay: Delay = each(-150, 0, 599, 2500)
  setup = Setup { delay, step_length, luck: 0 }
  var game = Game(:ladder)
  game.press(0, setup)
  :playing(turn) = copy game.phase else panic("the press began a turn")
  end_of_first_step = 20 * step_length + step_length / 2 + delay
  deadline = end_of_first_step + 8 * step_length
  taps = meant.to(turn.bar).slaps().map(step => {
    Tap { time: end_of_first_step + step * step_length - 1, after_frame: deadline - 1 }
  })

  play_reply(edit game, setup, turn, meant, taps, deadline)
  expect game.talk.exchanges.map(exchange => exchange.played) == [meant.to(turn.bar)]
}

test "after silence and a reload, the bar is the same whatever the luck" (luck: Luck) {
  setup = Setup { delay: 0, step_length: 360, luck: 0 }
  var game = Game(:rain)
  game.press(0, setup)
  _ = game.tick(20_000)
  shrugged = game.talk.exchanges[0]
  again = try_again_after_reload(game, Setup { ..setup, luck }, 0, shrugged)
  expect again?.phase is some(:playing(turn)) and turn.bar == shrugged.bar
}

test "copying the hen passes, from half a step early to just under half a step late" (
  lesson: Lesson,
  luck: Luck,
) {
  step_length = each(460, 360, 250)
  delay: Delay = each(-150, 2500)
  setup = Setup { delay, step_length, luck }
  var game = Game(:ladder)
  game.start_lesson(lesson)
  game.press(0, setup)
  :playing(turn) = copy game.phase else panic("the press began a try")
  var taps = List<Tap>()
  for i, cluck in score.cues(game).filter(cue => cue.sound == :cluck) {
    wobble = if i % 2 == 0 { -step_length / 2 } else { step_length / 2 - 1 }
    taps.push(Tap { time: cluck.time + 8 * step_length + delay + wobble, after_frame: 0 })
  }

  copy_the_hen(edit game, setup, turn, taps, 20_000)
  expect game.practice is some(:lesson(progress)) and progress.stage == :from_her_bar
}

test "whatever happens in practice, a shrug's bar comes back" (happenings: List<Happening>) {
  setup = Setup { delay: 0, step_length: 360, luck: 0 }
  var game = Game(:rain)
  game.press(0, setup)
  _ = game.tick(20_000)
  game.start_rehearsal(game.talk.exchanges[0].bar, :ask)
  _ = practice_freely(edit game, happenings)
  game.press(0, Setup { ..setup, luck: 3 })
  expect game.talk.exchanges.size == 1
  expect game.phase is :playing(turn) and turn.bar == game.talk.exchanges[0].bar
}

test "a bar of your own is played after a sound check and a miss" (bar: Bar, reply: Reply) {
  setup = Setup { delay: 0, step_length: 360, luck: 0 }
  happenings: List<Happening> = [
    :sound_check(0),
    :frame(15_000),
    :press(20_000, setup),
    :frame(40_000),
    :press(50_000, setup),
  ]

  var game = Game(:rain)
  expect rehearse_own_bar(edit game, bar, reply, happenings).is_empty()
  expect game.phase is :playing(turn) and turn.bar == bar and turn.wanted == reply
}
