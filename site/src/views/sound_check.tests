import test_tabs { wait }
import ../listener { Listener }
import ../player {
  change_setting, check_by_button, check_from_settings, coaching, label, open_with, saved_delay,
  tap_after,
}
import ../sound/speaker { Speaker }

with test_tabs, Speaker = Listener {}

test "two stray taps don't save a wrong delay, and a clean check then saves the right one" {
  tab = open_with(`{}`)
  tab.press("space")
  tap_after(tab, [2, 3, 4, 6, 7, 8, 10, 11, 14, 15].map(beat => 750 + beat * 750), 40ms)
  expect coaching(tab) == "790 ms late is unusually long. Check again, and rest when she rests."
  expect saved_delay(tab) == "not measured yet"
  check_by_button(tab, 40ms)
  expect saved_delay(tab) == "40 ms late"
}

test "a second check that's 80 ms from the first saves the newer result" {
  tab = open_with(`{}`)
  check_by_button(tab, 620ms)
  expect saved_delay(tab) == "not measured yet"
  check_by_button(tab, 700ms)
  expect coaching(tab) == "Your taps arrive 700 ms late. That's now corrected."
  expect saved_delay(tab) == "700 ms late"
}

test "a second check that's 81 ms from the first needs a third" {
  tab = open_with(`{}`)
  check_by_button(tab, 620ms)
  check_by_button(tab, 701ms)
  expect saved_delay(tab) == "not measured yet"
  check_by_button(tab, 701ms)
  expect saved_delay(tab) == "701 ms late"
}

test "599 ms is saved at once" {
  tab = open_with(`{}`)
  check_by_button(tab, 599ms)
  expect saved_delay(tab) == "599 ms late"
}

test "600 ms isn't saved at once, and a reload forgets it" {
  tab = open_with(`{}`)
  check_by_button(tab, 600ms)
  expect saved_delay(tab) == "not measured yet"
  tab.reload()
  check_by_button(tab, 600ms)
  expect saved_delay(tab) == "not measured yet"
}

test "a check that fails or is interrupted forgets the long result before it" {
  mishap = each("no taps", "hidden", "dialog")
  tab = open_with(`{"delay":40}`)
  check_from_settings(tab, 2500ms)
  expect label(tab) == "Check again"
  tab.press("space")
  expect label(tab) == "Tap along"
  match mishap {
    "no taps" => wait(17s)
    "hidden" => {
      tab.hide()
      tab.show()
    }
    else => {
      tab.click("Stories")
      tab.press("escape")
    }
  }

  check_from_settings(tab, 2500ms)
  expect saved_delay(tab) == "40 ms late"
  check_by_button(tab, 2500ms)
  expect saved_delay(tab) == "2500 ms late"
}

test "a long delay that's set by hand is saved at once, and no other check is asked for" {
  tab = open_with(`{}`)
  check_by_button(tab, 900ms)
  change_setting(tab, "Device delay", "1200")
  expect saved_delay(tab) == "1200 ms late"
  tab.press("space")
  expect label(tab) == "Listen"
}
