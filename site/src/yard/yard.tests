import test_tabs { css }
import ../player { answer, backward, listen, open_checked }

with test_tabs

test "a towel is filled in when the talk wanders, and only then" {
  tab = open_checked()
  answer(tab, listen(tab))
  expect tab.texts(css(".towel")) == ["🪜", "?", "?", "?", "?", "?"]
  answer(tab, backward(listen(tab)))
  expect tab.texts(css(".towel")) == ["🪜", "🐐", "?", "?", "?", "?"]
  expect tab.name_of(css(".yard")) == "A farmyard, where the talk is of the goat"
}
