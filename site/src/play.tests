import test_tabs { css, open_tab, wait }
import ./listener { Listener, her_slaps, sound_count, times_of }
import ./player {
  answer, check_by_button, choose_story, coaching, filled_in, lane, listen, open_checked, open_with,
}
import ./sound/synth { Sound }

with test_tabs, Speaker = Listener {}

test "Mabel plays the bar that's drawn, and the count leads into yours" {
  tab = open_checked()
  bar = listen(tab)
  answer(tab, filled_in(bar))
  expect times_of(her_slaps)[..4] == bar.map(step => 1440 + step * 360)
  expect times_of([:cowbell]) == [4320, 5040, 5760, 6480]
  expect times_of([:your_slap])[1..] == filled_in(bar).map(step => 7200 + step * 360)
  expect times_of([:slide_whistle]).size == 1 and times_of([:chime]).is_empty()
}

test "the sound check is four bars of three slaps and a rest" {
  tab = open_tab("/")
  tab.press("space")
  wait(17s)
  expect times_of(her_slaps)
    == [0, 1, 2, 4, 5, 6, 8, 9, 10, 12, 13, 14].map(beat => 1500 + beat * 750)
  expect times_of([:puzzled_horn]).size == 1
}

test "nothing is played with the sound off" {
  tab = open_checked()
  tab.click("Settings")
  tab.click("Sound")
  tab.press("escape")
  answer(tab, listen(tab))
  expect sound_count() == 0
}

test "a verdict has its own sound, and her retort patters the reply that she heard" {
  verdict = each(Sound.chime, Sound.slide_whistle, Sound.puzzled_horn)
  tab = open_checked()
  bar = listen(tab)
  played: List<Int> = match verdict {
    :chime => bar
    :slide_whistle => filled_in(bar)
    else => []
  }

  answer(tab, played)
  wait(2s)
  [judged] = times_of([:chime, :slide_whistle, :puzzled_horn]) else panic("one verdict sounds")
  expect times_of([verdict]) == [judged]
  expect times_of(her_slaps)[4..] == played.map(step => judged + 1200 + step * 130)
}

test "a story that's begun again doesn't always have the same bar" {
  tab = open_checked()
  var seen = Set<List<Int>>()
  for _ in 0..4 {
    _ = seen.add(listen(tab))
    choose_story(tab, "The Borrowed Ladder")
  }

  expect seen.size > 1
}

test "the earliest and latest delays are measured, kept and corrected, at each pace" {
  set_time_limit(120s)
  (pace, step_time) = each(("amble", 460ms), ("trot", 360ms), ("gallop", 250ms))
  (delay, words) = each((-150ms, "150 ms early"), (599ms, "599 ms late"), (2500ms, "2500 ms late"))
  tab = open_with("\{\"pace\":\"{pace}\"}")
  check_by_button(tab, delay)
  if delay >= 600ms { check_by_button(tab, delay) }

  expect coaching(tab) == "Your taps arrive {words}. That's now corrected."
  expect tab.count(css(".tap")) == 12
  tab.reload()
  tab.press("space")
  wait(step_time * 19 + delay)

  // One of these replies has the last step, which a turn that was judged too soon would lose.
  bar = lane(tab, "hers")
  played = if bar.has(7) { bar } else { filled_in(bar) }
  answer(tab, played, step_time)
  expect lane(tab, "yours") == played and tab.has_text(css(".coaching"), "loud and clear")
}

test "a delay and a pace that are set in another tab wait for the next turn" {
  tab = open_checked()
  other = open_tab("/")
  other.set_frame_rate(1)
  other.click("Settings")
  bar = listen(tab)
  other.type("Device delay", "400")
  other.type("Pace", "Gallop")
  answer(tab, bar)
  expect coaching(tab) == "She heard “Agree”, loud and clear."
  next_bar = listen(tab, 250ms)
  wait(400ms)
  answer(tab, filled_in(next_bar), 250ms)
  expect coaching(tab) == "She heard “Object”, loud and clear."
}

test "two tabs that tell different stories at once each keep their ending" {
  tabs = [open_checked(), open_checked()]
  choose_story(tabs[1], "Last Night's Soup")
  for _ in 0..5 {
    for tab in tabs { answer(tab, listen(tab)) }
  }

  endings = tabs.map(tab => tab.texts(css(".towel.current"))[0])
  tabs[0].reload()
  tabs[0].click("Stories")
  expect tabs[0].texts(css(".found")) == endings
}
