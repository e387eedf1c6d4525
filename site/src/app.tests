import test_tabs { css, open_tab, wait }
import ./player { coaching, label, open_checked, subtitles, tap_along }

with test_tabs

test "the first visit begins with a sound check, and the next one doesn't" {
  tab = open_tab("/")
  tab.press("space")
  expect label(tab) == "Tap along"
  tap_along(tab, 240ms)
  expect coaching(tab) == "Your taps arrive 240 ms late. That's now corrected."
  tab.reload()
  tab.click(css("#slap"))
  expect subtitles(tab) == ["Mabel: Morning! Is that my ladder against your shed?"]
}

test "a sound check with no taps is offered again" {
  tab = open_tab("/")
  tab.press("space")
  wait(12s)
  expect label(tab) == "Try again"
  tab.press("space")
  expect label(tab) == "Tap along"
}

test "a turn is dropped, and not judged, if the tab is hidden" {
  tab = open_checked()
  tab.press("space")
  wait(3s)
  tab.hide()
  wait(1m)
  tab.show()
  wait(1s)
  expect label(tab) == "Say hello"
}
