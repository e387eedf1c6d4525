import test_tabs { open_tab, wait }
import ./listener { Listener }
import ./player { answer, choose_story, coaching, filled_in, label, listen, open_checked }

with test_tabs, Speaker = Listener {}

test "a story that's begun again doesn't always have the same bar" {
  tab = open_checked()
  var seen = Set<List<Int>>()
  for _ in 0..4 {
    _ = seen.add(listen(tab))
    choose_story(tab, "The Borrowed Ladder")
  }

  expect seen.size > 1
}

test "a delay and a pace that are set in another tab wait for the next turn" {
  tab = open_checked()
  other = open_tab("/")
  other.set_frame_rate(1)
  other.click("Settings")
  bar = listen(tab)
  other.type("Device delay", "400")
  other.type("Pace", "Gallop")
  answer(tab, bar)
  expect coaching(tab) == "She heard “Agree”, loud and clear."
  next_bar = listen(tab, 250ms)
  wait(400ms)
  answer(tab, filled_in(next_bar), 250ms)
  expect coaching(tab) == "She heard “Object”, loud and clear."
}

test "a turn is dropped, and not judged, if the tab is hidden" {
  tab = open_checked()
  tab.press("space")
  wait(3s)
  tab.hide()
  wait(1m)
  tab.show()
  wait(1s)
  expect label(tab) == "Say hello"
}
