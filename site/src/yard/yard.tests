import test_tabs { css, wait }
import ../player { answer, backward, lane, listen, open_checked, open_with, usual_step }

with test_tabs

test "a towel is filled in when the talk wanders, and only then" {
  tab = open_checked()
  answer(tab, listen(tab))
  expect tab.texts(css(".towel")) == ["🪜", "?", "?", "?", "?", "?"]
  answer(tab, backward(listen(tab)))
  expect tab.texts(css(".towel")) == ["🪜", "🐐", "?", "?", "?", "?"]
  expect tab.name_of(css(".yard")) == "A farmyard, where the talk is of the goat"
}

test "Mabel's hands play her bar, and then she gestures" {
  delay = each(0, 200)
  tab = open_with("\{\"delay\":{delay}}")
  tab.set_frame_rate(60)
  tab.press("space")
  wait(usual_step * 4 + Duration.from_ms(delay + 40))
  var seen = List<Int>()
  for step in 0..8 {
    expect tab.count(css(".bubble")) == 0
    if tab.count(css(".friend-mabel .smack")) == 1 { seen.push(step) }
    expect lane(tab, "hers") == seen
    wait(usual_step)
  }

  expect seen.size == 4
  expect tab.texts(css(".bubble text")) == ["Agree!", "repeat it"]
}

test "she shrugs at silence, and not at a reply" {
  tab = open_checked()
  _ = listen(tab)
  answer(tab, [])
  expect tab.count(css(".friend-mabel.shrugging")) == 1
  answer(tab, listen(tab))
  expect tab.count(css(".friend-mabel.shrugging")) == 0
}
