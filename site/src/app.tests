import test_tabs { css, open_tab, wait }
import ./listener { Listener }
import ./player {
  answer, answer_by, backward, check_by_button, coaching, filled_in, label, lane, listen,
  open_checked, open_with, repeated, subtitles, tap_along, usual_step,
}
import ./sound/speaker { Speaker }

with test_tabs, Speaker = Listener {}

test "the first visit begins with a sound check, and the next one doesn't" {
  set_time_limit(120s)
  tab = open_tab("/")
  tab.press("space")
  expect label(tab) == "Tap along"
  tap_along(tab, 240ms)
  expect coaching(tab) == "Your taps arrive 240 ms late. That's now corrected."
  tab.reload()
  tab.click(css("#slap"))
  expect subtitles(tab) == ["Mabel: Morning! Is that my ladder against your shed?"]
}

test "a sound check with no taps is offered again" {
  tab = open_tab("/")
  tab.press("space")
  wait(17s)
  expect label(tab) == "Try again"
  tab.press("space")
  expect label(tab) == "Tap along"
}

test "a turn is dropped, and not judged, if the tab is hidden" {
  tab = open_checked()
  tab.press("space")
  wait(3s)
  tab.hide()
  wait(1m)
  tab.show()
  wait(1s)
  expect label(tab) == "Say hello"
}

test "her retort follows your line, and a turn that's dropped after it can be carried on" {
  tab = open_checked()
  bar = listen(tab)
  wait(usual_step * 10)
  expect subtitles(tab) == ["You: …"]
  wait(1300ms)
  expect subtitles(tab).size == 2
  tab.press("space")
  tab.hide()
  tab.show()
  expect label(tab) == "Carry on" and listen(tab) == bar
}

test "while the page waits, the subtitles show the last exchange, if there's been one" {
  tab = open_checked()
  expect subtitles(tab) == ["Mabel: Can't hear a thing over this tractor. Use your boots!"]
  _ = listen(tab)
  answer(tab, [])
  answer(tab, listen(tab))
  tab.press("space")
  tab.hide()
  tab.show()
  expect subtitles(tab) == ["You: It is. Lovely ladder.", "Mabel: I thought I knew the rungs."]
}

test "the board shows the three replies to Mabel's bar, and the one that she wants" {
  tab = open_checked()
  bar = listen(tab)
  expect bar.size == 4
  expect lane(tab, "reply-agree") == repeated(bar)
  expect lane(tab, "reply-object") == filled_in(bar)
  expect lane(tab, "reply-ask") == backward(bar)
  expect tab.texts(css(".picked b")) == ["Agree"]
  expect coaching(tab) == "She wants you to agree: repeat it. Or don't."
  expect tab.texts(css(".count")) == ["1"]
}

test "Mabel responds to a reply that she didn't ask for" {
  tab = open_checked()
  bar = listen(tab)
  answer(tab, filled_in(bar))
  expect lane(tab, "yours") == filled_in(bar)
  expect tab.texts(css(".note")) == ["8 slips", "exact", "4 slips"]
  expect tab.texts(css(".picked b")) == ["Object"]
  expect coaching(tab) == "She heard “Object”, loud and clear. She didn't expect that."
  expect subtitles(tab) == [
    "You: Never seen that ladder in my life.",
    "Mabel: Then the goat's been moving things again.",
  ]
  expect tab.texts(css(".transcript .yours b")) == ["You, objecting:"]
}

test "a dropped slap is forgiven" {
  tab = open_checked()
  answer(tab, listen(tab)[1..])
  expect coaching(tab) == "She heard “Agree”, with 1 slip."
}

test "a tie, mashing and silence each get a shrug, and then the same bar" {
  tab = open_checked()
  bar = listen(tab)
  answer(tab, bar.filter(step => backward(bar).has(step)))
  expect tab.texts(css(".note")) == ["2 slips", "6 slips", "2 slips"]
  expect coaching(tab) == "She shrugs. That was halfway between two replies."
  expect tab.count(css(".friend-mabel.shrugging")) == 1
  expect tab.texts(css(".transcript .yours b")) == ["You, dithering:"]
  expect listen(tab) == bar
  answer(tab, bar + filled_in(bar))
  expect coaching(tab) == "She shrugs. That wasn't close to any reply."
  expect listen(tab) == bar
  answer(tab, [])
  expect subtitles(tab) == ["You: …", "Mabel: Take your time. I'll say it again."]
}

test "a delay of more than a step is measured, and corrected before judging" {
  set_time_limit(120s)
  tab = open_tab("/")
  check_by_button(tab, 450ms)
  bar = listen(tab)
  wait(450ms)
  answer(tab, bar)
  expect coaching(tab) == "She heard “Agree”, loud and clear."
}

test "a delay of most of a beat, or of several, is measured and corrected too" {
  set_time_limit(120s)
  (delay, first_mark) = each((620ms, "750 ms late"), (2s, "1500 ms late"))
  tab = open_with(`{}`)
  check_by_button(tab, delay)
  check_by_button(tab, delay)
  expect coaching(tab) == "Your taps arrive {delay.ms()} ms late. That's now corrected."
  expect tab.texts(css(".mark"))[0] == first_mark
  tab.reload()
  _ = listen(tab)
  wait(delay)
  answer(tab, lane(tab, "hers"))
  expect coaching(tab) == "She heard “Agree”, loud and clear."
}

test "with the sound off, a slow screen's delay is corrected" {
  set_time_limit(120s)
  tab = open_with(`{"has_sound":false}`)
  tab.press("space")
  expect tab.has_text(css(".check"), "go by her hands")
  tap_along(tab, 300ms)
  tab.reload()
  tab.click("Settings")
  expect tab.texts(css(".delay")) == ["Device delay: 300 ms late, by eye"]
  tab.press("escape")
  tab.press("space")
  while tab.count(css(".yours .lit")) == 0 { wait(100ms) }

  // The screen shows each step 300 ms from now, and the player taps in the middle of it.
  bar = lane(tab, "hers")
  wait(300ms + usual_step / 2 - usual_step)
  answer(tab, bar)
  expect coaching(tab) == "She heard “Agree”, loud and clear."
}

test "a click, a finger and a key on the button each count as one tap" {
  set_time_limit(120s)
  tab = open_checked()
  way = each("click", "finger", "enter", "space")
  answer_by(listen(tab), usual_step, () => match way {
    "click" => tab.click(css("#slap"))
    "finger" => tab.tap(css("#slap"))
    else => tab.press_in(css("#slap"), way)
  })

  expect coaching(tab) == "She heard “Agree”, loud and clear."
  expect tab.count(css(".tick")) == 4
}

test "a held key is one tap, and taps during the count are ignored" {
  tab = open_checked()
  _ = listen(tab)
  tab.press("space")
  wait(usual_step)
  tab.key_down("space")
  answer_by([0, 1, 2], usual_step, () => tab.key_repeat("space"))
  expect lane(tab, "yours") == [0]
}

test "the page has the focus from the start, and after a click on the yard or in the margin" {
  (x, y) = each((640.0, 200.0), (5.0, 300.0))
  tab = open_checked()
  expect tab.is_focused(css(".page"))
  tab.focus("Settings")
  tab.point_at(css("body"), x, y)
  tab.pointer_down()
  tab.pointer_up()
  expect tab.is_focused(css(".page"))
  tab.press("space")
  expect label(tab) == "Listen"
}

test "a shortcut, a letter, a right click and a key on another control aren't presses" {
  tab = open_checked()
  for key in ["ctrl+space", "alt+enter", "meta+space", "a"] { tab.press(key) }
  tab.right_click(css("#slap"))
  expect label(tab) == "Say hello"
  tab.press_in("Settings", "space")
  tab.press_in("Sound", "space")
  expect not tab.is_checked("Sound")
  tab.press("escape")
  expect label(tab) == "Say hello"
}

test "the sound check plots a tap at its lateness" {
  tab = open_tab("/")
  tab.press("space")
  wait(1700ms)
  tab.press("space")
  tap = tab.bounding_box(css(".tap"))
  mark = tab.bounding_box(css(".mark", text: "200 ms late"))
  expect (tap.x + tap.width / 2.0 - mark.x - mark.width / 2.0).abs() < 1.0
}

test "a tap's mark is drawn where it fell, once the delay is off" {
  tab = open_with(`{"delay":200}`)
  _ = listen(tab)
  wait(usual_step * 3 + 200ms + usual_step / 4)
  tab.press("space")
  tick = tab.bounding_box(css(".tick"))
  cell = tab.bounding_box(css(".yours .step:nth-child(3)"))
  expect (tick.x + tick.width / 2.0 - cell.x - cell.width * 0.75).abs() < 1.0
}

test "the grid and the button fit on the screen together" {
  (width, height) = each((360, 640), (390, 800), (844, 390), (1366, 680))
  tab = open_checked()
  tab.resize(width, height)
  _ = listen(tab)
  button = tab.bounding_box(css("#slap"))
  expect button.y + button.height <= F64(height)
  expect not tab.overflows_horizontally(css("html, .panel"))
}

test "the lit step is the one that a tap plays" {
  tab = open_with(`{"delay":300}`)
  _ = listen(tab)
  wait(300ms)
  for step in 0..8 {
    wait(usual_step)
    tab.press("space")
    expect tab.count(css(".yours .lit.slapped:nth-child({step + 1})")) == 1
  }
}
