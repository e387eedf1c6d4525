// What a player can count on, over a whole sound check, a whole turn, practice or a reload. Each
// function here plays one through a Game, and claims how it comes out. The page never calls them.
import json
import ../sound/score
import ./bar { Bar, Reply, check_bar }
import ./conversation { Exchange }
import ./delay { fumbles_are_outvoted, fumbles_only_add_beats, is_on_beat, taps_on }
import ./game { Game, News, Setup }
import ./keeping { KeptStory, keep }
import ./lesson { Lesson }
import ./pattern { Pattern, steps_per_bar }
import ./time { Stamp }
import ./turn { Turn, a_reply_in_time_is_understood }

// A tap, and a frame that the game was given just before it. Either may have the later time, since
// a busy browser can draw a frame before it reports a tap.
pub data Tap { time: Stamp, after_frame: Stamp }

// Someone taps along with the first six slaps or more, each time from `low` to `high` late.
pub fn tap_along(
  edit game: Game,
  setup: Setup,
  start: Stamp,
  taps: [Tap],
  low: Int,
  high: Int,
  last_frame: Stamp,
) -> News? {
  spec first_beat = start + 1500
  spec end = first_beat + 18 * 750
  spec previous = old game.last_measured
  proved require -150 <= low <= high <= 2500
  proved require 6 <= taps.size <= 12 and high - low <= 80 and last_frame >= end
  proved require every slap, tap in taps {
    low <= tap.time - (first_beat + (slap + slap / 3) * 750) <= high and tap.after_frame < end
  }

  // It's found, and it's saved unless it's long and the check before didn't come within 80 ms.
  claim game.last_measured is some(delay)
    and low <= delay <= high
    and if delay < 600 or (previous is some(other) and (delay - other).abs() <= 80) {
      result == :measured(delay)
    } else {
      result is none and game.phase is :checked(_, :unconfirmed(_))
    }

  // So a second check that's tapped like the first is always saved.
  claim if previous is some(other) and low <= other <= high { result is some(:measured(_)) }

  game.start_check(start)
  for slap, tap in taps {
    invariant game.phase is :checking(check)
      and check.first_beat == first_beat
      and check.previous == previous
      and check.taps.size == slap
      and every kept in check.taps { is_on_beat(kept, low, high) }
      and taps_on(check.taps, 0, low, high) == (slap + 2) / 3
      and taps_on(check.taps, 1, low, high) == (slap + 1) / 3
      and taps_on(check.taps, 2, low, high) == slap / 3
      and taps_on(check.taps, 3, low - 375, high + 375) == 0

    _ = game.tick(tap.after_frame)
    game.press(tap.time, setup)
  }

  proof if game.phase is :checking(check) { fumbles_are_outvoted(check.taps, low, high) }
  game.tick(last_frame)
}

// On a device that's under 600 ms late, six of someone's taps and two thirds of them are from `low`
// to `high` after a beat. The others fall anywhere at all.
pub fn fumble_along(
  take game: Game,
  setup: Setup,
  start: Stamp,
  taps: [Tap],
  low: Int,
  high: Int,
  last_frame: Stamp,
) -> News? {
  spec first_beat = start + 1500
  spec end = first_beat + 18 * 750
  spec steady = taps.count(tap => is_steady(tap.time - first_beat, low, high))
  spec previous = old game.last_measured
  proved require -150 <= low <= high < 600 and high - low <= 80
  proved require steady >= 6 and 3 * steady >= 2 * taps.size
  proved require last_frame >= end and every tap in taps { tap.after_frame < end }

  // A wrong delay is saved only if the check before it was wrong too, and in the same way.
  claim if result is some(:measured(delay)) and not low <= delay <= high {
    previous is some(other) and other > high + 500 and (delay - other).abs() <= 80
  }

  game.start_check(start)
  for done, tap in taps {
    invariant game.phase is :checking(check)
      and check.first_beat == first_beat
      and check.previous == previous
      and check.taps.size <= done
      and check.taps.count(kept => is_on_beat(kept, low, high))
        == taps[..done].count(made => is_steady(made.time - first_beat, low, high))

    _ = game.tick(tap.after_frame)
    game.press(tap.time, setup)
  }

  proof if game.phase is :checking(check) { fumbles_only_add_beats(check.taps, low, high) }
  game.tick(last_frame)
}

spec fn is_steady(tap: Int, low: Int, high: Int) -> Bool {
  tap >= low and is_on_beat(tap, low, high)
}

// Someone plays a reply, with each tap nearest its own step once the delay is off. Their taps may
// be reported in any order, until a whole step after the bar's end.
pub fn play_reply(
  edit game: Game,
  setup: Setup,
  turn: Turn,
  meant: Reply,
  taps: [Tap],
  last_frame: Stamp,
) {
  spec twice_deadline = 2 * (turn.grid.start + turn.delay) + 17 * turn.grid.step_length
  proved require game.phase == :playing(turn) and turn.taps.is_empty()
  proved require every step in 0..steps_per_bar {
    meant.to(turn.bar).has(step) == any tap in taps { turn.grid.owns(step, tap.time - turn.delay) }
  }

  proved require every tap in taps { 2 * tap.after_frame < twice_deadline }
  proved require 2 * last_frame >= twice_deadline
  claim if old game.practice is none {
    game.phase is :judged(verdict) and verdict.exchange.reading() == :understood(meant)
  } else {
    game.phase is :tried(tried)
      and tried == Turn { ..turn, taps: tried.taps }
      and tried.played() == meant.to(turn.bar)
  }

  for done, tap in taps {
    invariant game.phase is :playing(later)
      and game.practice == old game.practice
      and later == Turn { ..turn, taps: later.taps }
      and every step in 0..steps_per_bar {
        later.played().has(step)
          == any made in taps[..done] { turn.grid.owns(step, made.time - turn.delay) }
      }

    _ = game.tick(tap.after_frame)
    game.press(tap.time, setup)
  }

  proof if game.phase is :playing(later) { a_reply_in_time_is_understood(later, meant) }
  _ = game.tick(last_frame)
}

// Someone taps once for each cluck, a bar after it and late by their delay, to within half a step.
pub fn copy_the_hen(edit game: Game, setup: Setup, turn: Turn, taps: [Tap], last_frame: Stamp) {
  spec step_length = turn.grid.step_length
  spec clucks = score.cluck_times(score.cues(old game))
  spec twice_deadline = 2 * (turn.grid.start + turn.delay) + 17 * step_length
  proved require game.phase == :playing(turn) and turn.taps.is_empty() and turn.help == :with_hen
  proved require taps.size == clucks.size and every i, tap in taps {
    -step_length <= 2 * (tap.time - (clucks[i] + 8 * step_length + turn.delay)) < step_length
  }

  proved require every tap in taps { 2 * tap.after_frame < twice_deadline }
  proved require 2 * last_frame >= twice_deadline
  claim game.phase is :tried(tried)
    and tried.passes()
    and old game.practice is some(practice)
    and tried.played() == practice.reply().to(turn.bar)

  play_reply(edit game, setup, turn, turn.wanted, taps, last_frame)
}

// The sound starts at any moment at all of a turn or a sound check.
pub fn hear_late(edit game: Game, now: Stamp) {
  proved require game.phase is :playing(_) | :checking(_)

  // Every slap is still to come, and it has cost nothing.
  claim score.slap_times(score.cues(game)).size == score.slap_times(score.cues(old game)).size
  claim every time in score.slap_times(score.cues(game)) { time > now }
  claim identical(game.talk, old game.talk) and game.practice == old game.practice

  game.begin_again_if_unheard(now)
}

pub type Happening =
  | press(Stamp, Setup)
  | frame(Stamp)
  | interruption
  | late_sound(Stamp)
  | sound_check(Stamp)
  | delay_by_hand
  | lesson(Lesson)
  | rehearsal(Bar, Reply)

fn happen(edit game: Game, happening: Happening) -> News? {
  match happening {
    :press(time, setup) => game.press(time, setup)
    :frame(now) => return game.tick(now)
    :interruption => game.interrupt()
    :late_sound(now) => game.begin_again_if_unheard(now)
    :sound_check(time) => game.start_check(time)
    :delay_by_hand => game.skip_confirming()
    :lesson(lesson) => game.start_lesson(lesson)
    :rehearsal(bar, reply) => game.start_rehearsal(bar, reply)
  }

  none
}

// Anything at all happens, for as long as there's practice, and then it's back to the story. This
// returns all that the page was told to save.
pub fn practice_freely(edit game: Game, happenings: [Happening]) -> List<News> {
  proved require game.practice is not none
  claim identical(game.talk, old game.talk) and game.unanswered == old game.unanswered
  claim every news in result { news is :earned(_) | :measured(_) }

  var to_save = List<News>()
  for happening in happenings {
    invariant identical(game.talk, old game.talk) and game.unanswered == old game.unanswered
    invariant every news in to_save { news is :earned(_) | :measured(_) }

    if game.practice is none { break }
    if happen(edit game, happening) is some(news) { to_save.push(news) }
  }

  game.end_practice()
  to_save
}

// Someone chooses a reply to these steps, and then anything happens but a choice of other practice.
// This returns all that the page was told to save.
pub fn rehearse_own_bar(
  edit game: Game,
  steps: Pattern,
  reply: Reply,
  happenings: [Happening],
) -> List<News> {
  proved require every happening in happenings { happening is not (:lesson(_) | :rehearsal(_, _)) }
  claim if fails { identical(game, old game) }
  claim identical(game.talk, old game.talk) and game.unanswered == old game.unanswered
  claim if succeeds {
    every news in result { news is :measured(_) }
  }

  // In every try, Mabel slaps just those steps, and the hen clucks just that reply to them.
  claim if succeeds and game.phase is :playing(Turn { grid, .. }) {
    score.slap_times(score.cues(game))
        == steps.slaps().map(step => grid.start + (step - 16) * grid.step_length)
      and score.cluck_times(score.cues(game))
        == reply.to(steps).slaps().map(step => grid.start + (step - 8) * grid.step_length)
  }

  bar = check_bar(steps)
  game.start_rehearsal(bar, reply)
  var to_save = List<News>()
  for happening in happenings {
    invariant game.practice == :rehearsal(bar, reply)
    invariant identical(game.talk, old game.talk) and game.unanswered == old game.unanswered
    invariant every news in to_save { news is :measured(_) }

    if happen(edit game, happening) is some(news) { to_save.push(news) }
  }

  to_save
}

// The story is written out as it's saved, and read back. The game may be in any state at all.
pub fn reload(game: Game) -> Game? {
  claim result is some(reopened) and reopened.talk == game.talk and reopened.phase is :waiting

  Game.reopen(try json.try_decode<KeptStory>(json.encode(keep(game.talk))))
}

// Mabel shrugged at the last reply, and then the page is reloaded and the button is pressed.
pub fn try_again_after_reload(game: Game, setup: Setup, time: Stamp, shrugged: Exchange) -> Game? {
  proved require game.talk.exchanges.last() == shrugged and shrugged.reading() is :tie | :distant
  proved require setup.delay is not none and not game.talk.is_over()
  claim result is some(reopened) and reopened.phase is :playing(turn) and turn.bar == shrugged.bar

  var reopened = try reload(game)
  reopened.press(time, setup)
  reopened
}
