import ../sound/score
import ./turn_taker { Answer, take_turn, usual }

fn Game.turn(self) -> Turn {
  :playing(turn) = @phase else panic("no turn is being played")
  turn
}

test "a wobbly reply on a slow device is understood" (reply: Reply, delay: Delay, luck: Luck) {
  setup = Setup { ..usual, delay, luck }
  var game = Game(:ladder)
  game.press(0, setup)
  for step in reply.to(game.turn().bar).slaps() {
    time = 6000 + step * 300 + delay + (if step % 2 == 0 { -140 } else { 140 })
    _ = game.tick(time)
    game.press(time, setup)
  }

  _ = game.tick(9000 + delay)
  expect game.talk.exchanges.map(exchange => exchange.reading()) == [:understood(reply)]
}

test "a turn goes from her bar, through a count of four, to yours" {
  var game = Game(:ladder)
  game.press(0, Setup { ..usual, delay: 200 })
  turn = game.turn()
  expect turn.part(1200) == :listening(none)
  expect turn.part(1400) == :listening(0) and turn.part(3500) == :listening(7)
  expect turn.part(3800) == :count_in(4) and turn.part(5900) == :count_in(1)
  expect turn.part(6200) == :yours(0) and turn.part(8600) == :judging
}

test "with no delay known, the first press starts a sound check" {
  setup = Setup { ..usual, delay: none }
  var game = Game(:ladder)
  game.press(0, setup)
  for beat in 0..8 { game.press(1500 + beat * 750 + 230, setup) }
  expect game.tick(14_999) is none
  expect game.tick(15_000) == :measured(230)
}

// Someone taps with each of Mabel's slaps, up to `wobble` either side of it, on a slow device.
fn check_device(edit game: Game, delay: Int, wobble: Int) -> News? {
  game.start_check(0)
  for slap, cue in score.cues(game) {
    tap = cue.time + delay + wobble * [-2, 1, 0, 2, -1][slap % 5] / 2
    expect game.tick(tap) is none
    game.press(tap, usual)
  }

  game.tick(60_000)
}

// The limits here come from players and devices, and not from Delay. A network speaker takes 2 s.
test "two sound checks at most find any device's delay, and never report a wrong one" {
  wobble = each(40, 10, 0)
  for delay in -400..=2700 by 5 {
    var game = Game(:ladder)
    var news = check_device(edit game, delay, wobble)
    if news is none and delay + wobble >= 600 { news = check_device(edit game, delay, wobble) }
    if news is some(:measured(found)) {
      expect delay - wobble <= found <= delay + wobble
    } else {
      expect delay - wobble < -150 or delay + wobble > 2500
    }
  }
}

test "a long delay is saved if the check just before was within 80 ms, on either side" {
  (first, second, is_saved) = each(
    (700, 780, true),
    (700, 781, false),
    (700, 620, true),
    (700, 619, false),
    (520, 600, true),
    (519, 600, false),
  )

  var game = Game(:ladder)
  _ = check_device(edit game, first, 0)
  expect check_device(edit game, second, 0) == if is_saved { :measured(second) } else { none }
}

test "a long delay is still remembered after a turn, and in another story" {
  var game = Game(:ladder)
  _ = check_device(edit game, 900, 0)
  game.start_story(:soup)
  game.press(0, usual)
  _ = game.tick(9000)
  game.press(20_000, usual)
  game.interrupt()
  expect check_device(edit game, 900, 0) == :measured(900)
}

test "a shrug brings the same bar back, but not until Mabel has had her say" {
  var game = Game(:ladder)
  game.press(0, usual)
  first = game.turn().bar
  _ = game.tick(9000)
  game.press(9500, usual)
  expect game.phase is :judged(_)
  game.press(10_200, Setup { ..usual, luck: 5 })
  expect game.turn().bar == first
}

type Move =
  | press
  | wait(u16)
  | reply(Reply)
  | interrupt
  | check
  | lesson(Lesson)
  | rehearse(Bar, Reply)
  | leave

test "no order of presses and interruptions gets the game stuck" (moves: List<Move>) {
  var game = Game(:ladder), now = 0
  for move in moves {
    match move {
      :press => game.press(now, usual)
      :wait(time) => now += time
      :reply(reply) => {
        game.press(now, usual)
        if copy game.phase is :playing(turn) {
          for step in reply.to(turn.bar).slaps() { game.press(turn.grid.time_of(step), usual) }
        }

        now += 9000
      }
      :interrupt => game.interrupt()
      :check => game.start_check(now)
      :lesson(lesson) => game.start_lesson(lesson)
      :rehearse(bar, reply) => game.start_rehearsal(bar, reply)
      :leave => game.end_practice()
    }

    _ = game.tick(now)
  }

  _ = game.tick(now + 20_000)
  if game.practice is some(practice) and practice.onward() is none {
    game.press(now + 25_000, usual)
  }

  game.press(now + 30_000, usual)
  expect game.phase is :playing(_) | :ended
}

fn wanted_if(is_played: Bool) -> Answer {
  if is_played { :wanted } else { :keep_still }
}

test "a lesson leaves the story where it was, and the bar that she shrugged at" (lesson: Lesson) {
  var game = Game(:ladder)
  shrugged = take_turn(edit game, :keep_still).bar
  talk = copy game.talk
  game.start_lesson(lesson)
  for is_played in [true, false, true, true] { _ = take_turn(edit game, wanted_if(is_played)) }
  game.end_practice()
  expect game.talk == talk and game.phase is :waiting
  expect take_turn(edit game, :wanted, luck: 9).bar == shrugged
}

test "the levels follow each other, and then the story waits, even one that's over" {
  var game = Game(:ladder)
  for _ in 0..5 { _ = take_turn(edit game, :wanted) }
  game.press(game.rests_until(), usual)
  game.start_lesson(Lesson { reply: :ask, level: 0 })
  for level in 0..5 {
    first = take_turn(edit game, :wanted)
    expect first.bar == choose_bar(:ask, level, 0) and first.help == :with_hen
    for _ in 0..4 { _ = take_turn(edit game, :wanted) }
  }

  game.press(game.rests_until() - 1, usual)
  expect game.phase is :tried(_)
  game.press(game.rests_until(), usual)
  expect game.practice is none and game.phase is :waiting
  expect game.talk.story == :ladder and game.talk.is_over()
}

test "a try that's interrupted comes again, whatever the luck" (lesson: Lesson, luck: Luck) {
  var game = Game(:ladder)
  game.start_lesson(lesson)
  for _ in 0..3 { _ = take_turn(edit game, :wanted) }
  game.press(game.rests_until(), usual)
  dropped = game.turn()
  game.interrupt()
  again = take_turn(edit game, :wanted, luck: luck)
  expect again.bar == dropped.bar and again.help == :by_ear
  expect game.practice is some(:lesson(progress)) and progress.run.size == 2
}

test "a rehearsal is always the chosen bar, with the hen, and the shrugged one still waits" (
  bar: Bar,
  reply: Reply,
  passes: List<Bool>,
) {
  var game = Game(:ladder)
  shrugged = take_turn(edit game, :keep_still).bar
  game.start_rehearsal(bar, reply)
  for is_played in passes {
    turn = take_turn(edit game, wanted_if(is_played), luck: 7)
    expect turn.bar == bar and turn.wanted == reply and turn.help == :with_hen
  }

  game.end_practice()
  expect take_turn(edit game, :wanted, luck: 7).bar == shrugged
}

test "the suggested bar is the latest verdict's, even once its story has gone" {
  var game = Game(:ladder)
  expect game.suggested_bar().slaps() == [0, 2, 4, 7]
  for luck in 0..5 {
    judged = take_turn(edit game, :wanted, luck: luck).bar
    expect game.suggested_bar() == judged
  }

  last = game.talk.exchanges[4].bar
  for _ in 0..2 { game.press(game.rests_until(), usual) }
  expect game.talk.story != :ladder and game.turn().bar != last and game.suggested_bar() == last
  game.start_story(:rain)
  expect game.suggested_bar() == last
}

test "a rehearsal's bar is suggested while it lasts, and afterward only if it had a verdict" (
  bar: Bar,
  is_played: Bool,
) {
  var game = Game(:ladder)
  game.start_lesson(Lesson { reply: :object, level: 4 })
  tried = take_turn(edit game, wanted_if(is_played)).bar
  game.start_rehearsal(bar, :ask)
  expect game.suggested_bar() == bar
  game.end_practice()
  expect game.suggested_bar() == tried
  game.start_rehearsal(bar, :ask)
  _ = take_turn(edit game, wanted_if(is_played))
  game.end_practice()
  expect game.suggested_bar() == bar
}
