import test_tabs { css, wait }
import ./listener { Listener }
import ./player {
  answer, backward, check_by_button, coaching, filled_in, is_shrugging, label, lane, listen,
  open_checked, open_with, subtitles, transcript, usual_step,
}
import ./sound/speaker { Speaker }

with test_tabs, Speaker = Listener {}

test "a first story goes as README.md shows" {
  set_time_limit(120s)
  tab = open_with(`{}`)
  check_by_button(tab, 0ms)
  expect label(tab) == "Let's talk"
  for (hers, wanted, is_asking, yours) in [
    ("Morning! Is that my ladder against your shed?", "Agree", false, "It is. Lovely ladder."),
    ("I suppose you'll be keeping it forever.", "Object", false, "Yes. We've grown very close."),
    (
      "That goat is up to something. He's bought a tie.",
      "Ask why",
      true,
      "Why would a goat need a tie?",
    ),
    ("Perhaps I'm imagining things.", "Object", false, "You are. Ignore the posters."),
    (
      "We can't have a goat for mayor. Not again.",
      "Agree",
      false,
      "Never again. He ate the budget.",
    ),
  ] {
    bar = listen(tab)
    expect subtitles(tab) == ["Mabel: {hers}"] and tab.texts(css(".picked b")) == [wanted]
    answer(tab, if is_asking { backward(bar) } else { bar })
    expect subtitles(tab)[0] == "You: {yours}"
  }

  tab.press("space")
  expect tab.texts(css(".ending h2")) == ["From the ladder to the election"]
}

test "her retort follows your line, and a turn that's dropped after it can be carried on" {
  tab = open_checked()
  bar = listen(tab)
  wait(usual_step * 10)
  expect subtitles(tab) == ["You: …"]
  wait(1300ms)
  expect subtitles(tab).size == 2
  tab.press("space")
  tab.hide()
  tab.show()
  expect label(tab) == "Carry on" and listen(tab) == bar
}

test "while the page waits, the subtitles show the last exchange, if there's been one" {
  tab = open_checked()
  expect subtitles(tab) == ["Mabel: Can't hear a thing over this tractor. Use your boots!"]
  _ = listen(tab)
  answer(tab, [])
  answer(tab, listen(tab))
  tab.press("space")
  tab.hide()
  tab.show()
  expect subtitles(tab) == ["You: It is. Lovely ladder.", "Mabel: I thought I knew the rungs."]
}

test "Mabel responds to a reply that she didn't ask for" {
  tab = open_checked()
  bar = listen(tab)
  answer(tab, filled_in(bar))
  expect lane(tab, "yours") == filled_in(bar)
  expect tab.texts(css(".note")) == ["8 slips", "exact", "4 slips"]
  expect tab.texts(css(".picked b")) == ["Object"]
  expect coaching(tab) == "She heard “Object”, loud and clear. She didn't expect that."
  expect subtitles(tab) == [
    "You: Never seen that ladder in my life.",
    "Mabel: Then the goat's been moving things again.",
  ]
  expect tab.texts(css(".transcript .yours b")) == ["You, objecting:"]
}

test "a dropped slap is forgiven" {
  tab = open_checked()
  answer(tab, listen(tab)[1..])
  expect coaching(tab) == "She heard “Agree”, with 1 slip."
}

test "a tie, mashing and silence each get a shrug, and then the same bar" {
  tab = open_checked()
  bar = listen(tab)
  answer(tab, bar.filter(step => backward(bar).has(step)))
  expect tab.texts(css(".note")) == ["2 slips", "6 slips", "2 slips"]
  expect coaching(tab) == "She shrugs. That was halfway between two replies."
  expect is_shrugging(tab)
  expect tab.texts(css(".transcript .yours b")) == ["You, dithering:"]
  expect listen(tab) == bar
  answer(tab, bar + filled_in(bar))
  expect coaching(tab) == "She shrugs. That wasn't close to any reply."
  expect listen(tab) == bar
  answer(tab, [])
  expect subtitles(tab) == ["You: …", "Mabel: Take your time. I'll say it again."]
}

test "the page has the focus from the start, and after a click on the yard or in the margin" {
  (x, y) = each((640.0, 200.0), (5.0, 300.0))
  tab = open_checked()
  expect tab.is_focused(css(".page"))
  tab.focus("Settings")
  tab.point_at(css("body"), x, y)
  tab.pointer_down()
  tab.pointer_up()
  expect tab.is_focused(css(".page"))
  tab.press("space")
  expect label(tab) == "Listen"
}

test "the grid and the button fit on the screen together" {
  (width, height) = each((360, 640), (390, 800), (844, 390), (1366, 680))
  tab = open_checked()
  tab.resize(width, height)
  _ = listen(tab)
  button = tab.bounding_box(css("#slap"))
  expect button.y + button.height <= F64(height)
  expect not tab.overflows_horizontally(css("html, .panel"))
}

test "the button, the line above the grid and the count follow a turn" {
  tab = open_with(`{"delay":0,"pace":"trot"}`)
  tab.press("space")
  moments: List<(Duration, Text, List<Text>)> = [
    (720ms, "Listen", []),
    (2880ms, "Listen", []),
    (4320ms, "Ready…", ["4"]),
    (5040ms, "Ready…", ["3"]),
    (5760ms, "Ready…", ["2"]),
    (6480ms, "Ready…", ["1"]),
    (7200ms, "Slap!", []),
    (9720ms, "Slap!", []),
  ]

  var waited = 0ms
  for (time, says, count) in moments {
    wait(time - waited)
    waited = time
    expect label(tab) == says and tab.texts(css(".count")) == count
    expect (coaching(tab) == "Listen to Mabel's bar.") == (says == "Listen")
  }

  wait(1s)
  expect transcript(tab).size == 1 and label(tab) == "Try again"
}
