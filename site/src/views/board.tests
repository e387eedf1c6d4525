import test_tabs { css, wait }
import ../listener { Listener }
import ../player {
  backward, coaching, filled_in, lane, listen, open_checked, open_with, repeated, usual_step,
}
import ../sound/speaker { Speaker }

with test_tabs, Speaker = Listener {}

test "the board shows the three replies to Mabel's bar, and the one that she wants" {
  tab = open_checked()
  bar = listen(tab)
  expect bar.size == 4
  expect lane(tab, "reply-agree") == repeated(bar)
  expect lane(tab, "reply-object") == filled_in(bar)
  expect lane(tab, "reply-ask") == backward(bar)
  expect tab.texts(css(".picked b")) == ["Agree"]
  expect coaching(tab) == "She wants you to agree: repeat it. Or don't."
  expect tab.texts(css(".count")) == ["1"]
}

test "a tap's mark is drawn where it fell, once the delay is off" {
  tab = open_with(`{"delay":200}`)
  _ = listen(tab)
  wait(usual_step * 3 + 200ms + usual_step / 4)
  tab.press("space")
  tick = tab.bounding_box(css(".tick"))
  cell = tab.bounding_box(css(".yours .step:nth-child(3)"))
  expect (tick.x + tick.width / 2.0 - cell.x - cell.width * 0.75).abs() < 1.0
}

test "the lit step is the one that a tap plays" {
  tab = open_with(`{"delay":300}`)
  _ = listen(tab)
  wait(300ms)
  for step in 0..8 {
    wait(usual_step)
    tab.press("space")
    expect tab.count(css(".yours .lit.slapped:nth-child({step + 1})")) == 1
  }
}
