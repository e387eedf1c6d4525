import test_tabs { css, wait }
import ../listener { Listener }
import ../player { answer_by, coaching, label, lane, listen, open_checked, usual_step }
import ../sound/speaker { Speaker }

with test_tabs, Speaker = Listener {}

test "a click, a finger and a key on the button each count as one tap" {
  set_time_limit(120s)
  tab = open_checked()
  way = each("click", "finger", "enter", "space")
  answer_by(listen(tab), usual_step, () => match way {
    "click" => tab.click(css("#slap"))
    "finger" => tab.tap(css("#slap"))
    else => tab.press_in(css("#slap"), way)
  })

  expect coaching(tab) == "She heard “Agree”, loud and clear."
  expect tab.count(css(".tick")) == 4
}

test "a held key is one tap, and taps during the count are ignored" {
  tab = open_checked()
  _ = listen(tab)
  tab.press("space")
  wait(usual_step)
  tab.key_down("space")
  answer_by([0, 1, 2], usual_step, () => tab.key_repeat("space"))
  expect lane(tab, "yours") == [0]
}

test "a shortcut, a letter, a right click and a key on another control aren't presses" {
  tab = open_checked()
  for key in ["ctrl+space", "alt+enter", "meta+space", "a"] { tab.press(key) }
  tab.right_click(css("#slap"))
  expect label(tab) == "Say hello"
  tab.press_in("Settings", "space")
  tab.press_in("Sound", "space")
  expect not tab.is_checked("Sound")
  tab.press("escape")
  expect label(tab) == "Say hello"
}
