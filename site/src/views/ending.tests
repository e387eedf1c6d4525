import test_tabs { css, wait }
import ../listener { Listener }
import ../player { answer, backward, filled_in, label, listen, open_checked }
import ../sound/speaker { Speaker }

with test_tabs, Speaker = Listener {}

test "a whole conversation is written down, summed up, and followed by another" {
  set_time_limit(120s)
  tab = open_checked()
  answer(tab, listen(tab))
  _ = listen(tab)
  expect tab.texts(css(".progress")) == ["The Borrowed Ladder · 1 of 5 replies"]
  answer(tab, [])
  answer(tab, listen(tab)[1..])
  answer(tab, backward(listen(tab)))
  answer(tab, listen(tab))
  answer(tab, listen(tab))
  expect tab.texts(css(".transcript .yours")) == [
    "You, agreeing: It is. Lovely ladder.",
    "You, mumbling: …",
    "You, agreeing: Yes. We've grown very close.",
    "You, asking: Why would a goat need a tie?",
    "You, agreeing: You are. Ignore the posters.",
    "You, agreeing: Never again. He ate the budget.",
  ]
  expect tab.texts(css(".transcript li:last-child .hers")) == [
    "Mabel: We can't have a goat for mayor. Not again.",
    "Mabel: It's the only year that it balanced.",
  ]

  // A double press doesn't skip the ending.
  tab.press("space")
  tab.press("space")
  expect tab.texts(css(".ending h2")) == ["From the ladder to the election"]
  expect tab.has_text(css(".epilogue"), "Mabel is elected mayor")
  expect tab.texts(css(".ending li")) == ["2 changes of subject", "4 flawless bars", "1 shrug"]
  wait(2s)
  tab.press("space")
  expect label(tab) == "Listen" and tab.count(css(".transcript")) == 0
  expect tab.texts(css(".progress")) == ["Last Night's Soup · 0 of 5 replies"]
}

test "following every gesture keeps to the subject" {
  set_time_limit(120s)
  tab = open_checked()
  for wanted in ["Agree", "Object", "Ask why", "Object", "Agree"] {
    bar = listen(tab)
    expect tab.texts(css(".bubble .title")) == ["{wanted}!"]
    expect tab.texts(css(".picked b")) == [wanted]
    answer(tab, match wanted {
      "Agree" => bar
      "Object" => filled_in(bar)
      else => backward(bar)
    })
  }

  tab.press("space")
  expect tab.texts(css(".ending h2")) == ["You stuck to the ladder"]
}
