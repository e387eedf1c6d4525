import test_tabs { BrowserTab, css, wait }
import ../learner { choose_practice, pass_times }
import ../listener { Listener }
import ../player {
  answer, backward, filled_in, is_shrugging, lane, listen, open_checked, open_with, usual_step,
}
import ../sound/speaker { Speaker }

with test_tabs, Speaker = Listener {}

test "a towel is filled in when the talk wanders, and only then" {
  tab = open_checked()
  answer(tab, listen(tab))
  expect tab.texts(css(".towel")) == ["🪜", "?", "?", "?", "?", "?"]
  answer(tab, backward(listen(tab)))
  expect tab.texts(css(".towel")) == ["🪜", "🐐", "?", "?", "?", "?"]
  expect tab.name_of(css(".yard")) == "A farmyard, where the talk is of the goat"
}

test "Mabel's hands play her bar, and then she gestures" {
  delay = each(0, 200)
  tab = open_with("\{\"delay\":{delay}}")
  tab.set_frame_rate(60)
  tab.press("space")
  wait(usual_step * 4 + Duration.from_ms(delay + 40))
  var seen = List<Int>()
  for step in 0..8 {
    expect tab.count(css(".bubble")) == 0
    if tab.count(css(".friend-mabel .smack")) == 1 { seen.push(step) }
    expect lane(tab, "hers") == seen
    wait(usual_step)
  }

  expect seen.size == 4
  expect tab.texts(css(".bubble text")) == ["Agree!", "repeat it"]
}

test "she shrugs at silence, and not at a reply" {
  tab = open_checked()
  _ = listen(tab)
  answer(tab, [])
  expect is_shrugging(tab)
  answer(tab, listen(tab))
  expect not is_shrugging(tab)
}

fn expect_in_picture(tab: BrowserTab, figure: Str) {
  (picture, box) = (tab.bounding_box(css(".yard")), tab.bounding_box(css(figure)))

  // A box leaves out the figure's outline, so it needs some room.
  expect box.x >= picture.x + 2.0 and box.x + box.width <= picture.x + picture.width - 2.0
  expect box.y >= picture.y + 2.0 and box.y + box.height <= picture.y + picture.height - 2.0
}

test "both friends and the hen are wholly in the picture, whichever boot is slapped" {
  set_time_limit(120s)
  (width, height) = each((360, 640), (390, 800), (640, 1000), (641, 360), (844, 390), (1366, 680))
  tab = open_with(`{}`)
  tab.resize(width, height)
  tab.set_frame_rate(30)
  tab.press("space")
  wait(750ms)
  for _ in 0..2 {
    wait(700ms)
    tab.press("space")
    wait(50ms)
    expect tab.count(css(".smack")) == 2
    for figure in [".friend-you", ".friend-mabel", ".hen"] { expect_in_picture(tab, figure) }
  }
}

// The steps of the count on which the hen's beak is down, in a try that starts now.
fn watch_hen(tab: BrowserTab, picture_delay: Int) -> List<Int> {
  tab.press("space")
  wait(usual_step * 12 + Duration.from_ms(picture_delay - 100))
  tab.set_frame_rate(30)
  wait(150ms)
  var seen = List<Int>()
  for step in 0..8 {
    if tab.count(css(".hen .cluck")) == 1 { seen.push(step) }
    wait(usual_step)
  }

  tab.set_frame_rate(10)
  seen
}

test "the hen pecks the reply, held back only by a delay that was set by ear" {
  set_time_limit(120s)
  (is_by_eye, picture_delay) = each((false, 900), (true, 0))
  tab = open_with("\{\"delay\":900,\"is_delay_by_eye\":{is_by_eye}}")
  choose_practice(tab, "Object, level 4")
  expect watch_hen(tab, picture_delay) == filled_in(lane(tab, "hers"))
}

test "the hen keeps still once her stage is passed" {
  tab = open_checked()
  choose_practice(tab, "Object, level 4")
  pass_times(tab, 1)
  expect watch_hen(tab, 0).is_empty()
}

test "a hen that has floated off comes down to teach, clear of Mabel's bubble" {
  set_time_limit(120s)
  tab = open_checked()
  tab.resize(390, 800)
  for _ in 0..5 { answer(tab, filled_in(listen(tab))) }
  expect_in_picture(tab, ".hen")
  choose_practice(tab, "Agree, level 1")
  tab.press("space")
  wait(usual_step * 12 + 100ms)
  expect tab.count(css(".cluck")) == 1
  expect_in_picture(tab, ".hen")
  bubble = tab.bounding_box(css(".bubble"))
  expect tab.bounding_box(css(".hen")).y > bubble.y + bubble.height
}
