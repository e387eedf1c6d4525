import test_tabs
import ../player { open_with, saved_delay, tap_after, tap_along }

with test_tabs

test "two stray taps don't save a wrong delay, and a clean check then saves the right one" {
  set_time_limit(120s)
  tab = open_with(`{}`)
  tab.press("space")
  tap_after(tab, [2, 3, 4, 6, 7, 8, 10, 11, 14, 15].map(beat => 750 + beat * 750), 40ms)
  expect saved_delay(tab) == "not measured yet"
  tab.press("space")
  tap_along(tab, 40ms)
  expect saved_delay(tab) == "40 ms late"
}
