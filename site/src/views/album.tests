import test_tabs { css, wait }
import ../player { label, open_checked, open_with, subtitles }

with test_tabs

test "the album shows just the endings that were found, each under its own story" {
  tab = open_with(`{"endings":[{"story":"soup","drift":2},{"story":"rain","drift":5}]}`)
  expect tab.is_visible("Stories · 2 of 18 endings")
  tab.click("Stories")
  expect tab.texts(css(".story ol")) == ["? ? ? ? ? ?", "? ? 💍 ? ? ?", "? ? ? ? ? 🦕"]
}

test "Space begins the story that was just chosen" {
  tab = open_checked()
  tab.click("Stories")
  tab.click("Start A Chance of Rain")
  tab.press("space")
  expect subtitles(tab) == ["Mabel: It's going to rain at ten past three."]
}

test "a turn isn't judged behind a dialog" {
  tab = open_checked()
  tab.press("space")
  tab.click("Stories")
  wait(15s)
  tab.press("escape")
  expect label(tab) == "Say hello"
}
