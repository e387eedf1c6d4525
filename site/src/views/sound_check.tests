import test_tabs { css, open_tab, wait }
import ../listener { Listener, result_sounds, sound_count }
import ../player {
  answer, change_setting, check_by_button, check_from_settings, coaching, filled_in, is_shrugging,
  label, lane, listen, open_with, saved_delay, subtitles, tap_after, tap_along, usual_step,
}
import ../sound/speaker { Speaker }
import ../sound/synth { Sound }

with test_tabs, Speaker = Listener {}

test "two stray taps don't save a wrong delay, and a clean check then saves the right one" {
  tab = open_with(`{}`)
  tab.press("space")
  tap_after(tab, [2, 3, 4, 6, 7, 8, 10, 11, 14, 15].map(beat => 750 + beat * 750), 40ms)
  expect coaching(tab) == "790 ms late is unusually long. Check again, and rest when she rests."
  expect saved_delay(tab) == "not measured yet"
  check_by_button(tab, 40ms)
  expect saved_delay(tab) == "40 ms late"
}

test "a second check that's 80 ms from the first saves the newer result" {
  tab = open_with(`{}`)
  check_by_button(tab, 620ms)
  expect saved_delay(tab) == "not measured yet"
  check_by_button(tab, 700ms)
  expect coaching(tab) == "Your taps arrive 700 ms late. That's now corrected."
  expect saved_delay(tab) == "700 ms late"
}

test "a second check that's 81 ms from the first needs a third" {
  tab = open_with(`{}`)
  check_by_button(tab, 620ms)
  check_by_button(tab, 701ms)
  expect saved_delay(tab) == "not measured yet"
  check_by_button(tab, 701ms)
  expect saved_delay(tab) == "701 ms late"
}

test "599 ms is saved at once" {
  tab = open_with(`{}`)
  check_by_button(tab, 599ms)
  expect saved_delay(tab) == "599 ms late"
}

test "600 ms isn't saved at once, and a reload forgets it" {
  tab = open_with(`{}`)
  check_by_button(tab, 600ms)
  expect saved_delay(tab) == "not measured yet"
  tab.reload()
  check_by_button(tab, 600ms)
  expect saved_delay(tab) == "not measured yet"
}

test "a check that fails or is interrupted forgets the long result before it" {
  mishap = each("no taps", "hidden", "dialog")
  tab = open_with(`{"delay":40}`)
  check_from_settings(tab, 2500ms)
  expect label(tab) == "Check again"
  tab.press("space")
  expect label(tab) == "Tap along"
  match mishap {
    "no taps" => wait(17s)
    "hidden" => {
      tab.hide()
      tab.show()
    }
    else => {
      tab.click("Stories")
      tab.press("escape")
    }
  }

  check_from_settings(tab, 2500ms)
  expect saved_delay(tab) == "40 ms late"
  check_by_button(tab, 2500ms)
  expect saved_delay(tab) == "2500 ms late"
}

test "a long delay that's set by hand is saved at once, and no other check is asked for" {
  tab = open_with(`{}`)
  check_by_button(tab, 900ms)
  change_setting(tab, "Device delay", "1200")
  expect saved_delay(tab) == "1200 ms late"
  tab.press("space")
  expect label(tab) == "Listen"
}

test "the first visit begins with a sound check, and the next one doesn't" {
  set_time_limit(120s)
  tab = open_tab("/")
  tab.press("space")
  expect label(tab) == "Tap along"
  tap_along(tab, 240ms)
  expect coaching(tab) == "Your taps arrive 240 ms late. That's now corrected."
  tab.reload()
  tab.click(css("#slap"))
  expect subtitles(tab) == ["Mabel: Morning! Is that my ladder against your shed?"]
}

test "a sound check with no taps is offered again" {
  tab = open_tab("/")
  tab.press("space")
  wait(17s)
  expect label(tab) == "Try again"
  tab.press("space")
  expect label(tab) == "Tap along"
}

test "a delay of more than a step is measured, and corrected before judging" {
  set_time_limit(120s)
  tab = open_tab("/")
  check_by_button(tab, 450ms)
  bar = listen(tab)
  wait(450ms)
  answer(tab, bar)
  expect coaching(tab) == "She heard “Agree”, loud and clear."
}

test "a delay of most of a beat, or of several, is measured and corrected too" {
  set_time_limit(120s)
  (delay, first_mark) = each((620ms, "750 ms late"), (2s, "1500 ms late"))
  tab = open_with(`{}`)
  check_by_button(tab, delay)
  check_by_button(tab, delay)
  expect coaching(tab) == "Your taps arrive {delay.ms()} ms late. That's now corrected."
  expect tab.texts(css(".mark"))[0] == first_mark
  tab.reload()
  _ = listen(tab)
  wait(delay)
  answer(tab, lane(tab, "hers"))
  expect coaching(tab) == "She heard “Agree”, loud and clear."
}

test "with the sound off, a slow screen's delay is corrected" {
  set_time_limit(120s)
  tab = open_with(`{"has_sound":false}`)
  tab.press("space")
  expect tab.has_text(css(".check"), "go by her hands")
  tap_along(tab, 300ms)
  tab.reload()
  tab.click("Settings")
  expect tab.texts(css(".delay")) == ["Device delay: 300 ms late, by eye"]
  tab.press("escape")
  tab.press("space")
  while tab.count(css(".yours .lit")) == 0 { wait(100ms) }

  // The screen shows each step 300 ms from now, and the player taps in the middle of it.
  bar = lane(tab, "hers")
  wait(300ms + usual_step / 2 - usual_step)
  answer(tab, bar)
  expect coaching(tab) == "She heard “Agree”, loud and clear."
}

test "the sound check plots a tap at its lateness" {
  tab = open_tab("/")
  tab.press("space")
  wait(1700ms)
  tab.press("space")
  tap = tab.bounding_box(css(".tap"))
  mark = tab.bounding_box(css(".mark", text: "200 ms late"))
  expect (tap.x + tap.width / 2.0 - mark.x - mark.width / 2.0).abs() < 1.0
}

test "the earliest and latest delays are measured, kept and corrected, at each pace" {
  set_time_limit(120s)
  (pace, step_time) = each(("amble", 460ms), ("trot", 360ms), ("gallop", 250ms))
  (delay, words) = each((-150ms, "150 ms early"), (599ms, "599 ms late"), (2500ms, "2500 ms late"))
  tab = open_with("\{\"pace\":\"{pace}\"}")
  check_by_button(tab, delay)
  if delay >= 600ms { check_by_button(tab, delay) }

  expect coaching(tab) == "Your taps arrive {words}. That's now corrected."
  expect tab.count(css(".tap")) == 12
  tab.reload()
  tab.press("space")
  wait(step_time * 19 + delay)

  // One of these replies has the last step, which a turn that was judged too soon would lose.
  bar = lane(tab, "hers")
  played = if bar.has(7) { bar } else { filled_in(bar) }
  answer(tab, played, step_time)
  expect lane(tab, "yours") == played and tab.has_text(css(".coaching"), "loud and clear")
}

test "a check that fails, one that's unconfirmed and one that's saved each have their own answer" {
  set_time_limit(120s)
  tab = open_with(`{}`)
  checks: List<(Duration?, List<Text>, Sound)> = [
    (none, ["Mabel: Hello? Are those boots switched on?"], :puzzled_horn),
    (900ms, ["Mabel: You sound a long way off. Once more?"], :puzzled_horn),
    (40ms, ["You: Here I am. Here I am.", "Mabel: There you are!"], :chime),
  ]

  for (lateness, lines, sound) in checks {
    earlier = sound_count()
    tab.press("space")
    expect subtitles(tab) == ["Mabel: Are you there? Are you there?"] and not is_shrugging(tab)
    if lateness is some(late) { tap_along(tab, late) } else { wait(17s) }
    expect subtitles(tab) == lines and result_sounds(earlier) == [sound]
    expect is_shrugging(tab) == (sound == :puzzled_horn)
  }

  expect label(tab) == "Let's talk"
}
