import json
import test_tabs { BrowserTab, css, wait }
import ../player { label, open_checked, open_with, subtitles }

with test_tabs

test "the album shows just the endings that were found, each under its own story" {
  tab = open_with(`{"endings":[{"story":"soup","drift":2},{"story":"rain","drift":5}]}`)
  expect tab.is_visible("Stories · 2 of 18 endings")
  tab.click("Stories")
  expect tab.texts(css(".story ol")) == ["? ? ? ? ? ?", "? ? 💍 ? ? ?", "? ? ? ? ? 🦕"]
}

test "Space begins the story that was just chosen" {
  tab = open_checked()
  tab.click("Stories")
  tab.click("Start A Chance of Rain")
  tab.press("space")
  expect subtitles(tab) == ["Mabel: It's going to rain at ten past three."]
}

test "a turn isn't judged behind a dialog" {
  tab = open_checked()
  tab.press("space")
  tab.click("Stories")
  wait(15s)
  tab.press("escape")
  expect label(tab) == "Say hello"
}

// Tabs through the open dialog, with Enter on each keepsake, and returns all the prose that it saw.
fn read_by_keyboard(tab: BrowserTab) -> List<Text> {
  var seen = List<Text>()
  for _ in 0..tab.count(css("dialog button")) {
    tab.press("shift+tab")
    if tab.count(css(".story ol:focus-within")) == 1 { tab.press("enter") }
    seen += tab.texts(css(".story p"))
  }

  seen
}

test "an ending that was found can be read again without a mouse" {
  tab = open_with(`{"endings":[{"story":"soup","drift":3}]}`)
  tab.press_in("Stories", "enter")
  expect read_by_keyboard(tab)
    .has("The police never find the diamonds. The hen retires to Monaco, and doesn't write.")
}

test "the keyboard reaches every ending that was found, and no other" {
  parity = each(0, 1)
  endings =
    Story.all.flat_map(story => [0, 2, 4].map(even => saved.Ending { story, drift: even + parity }))
  tab = open_with(json.encode(saved.Profile { endings }))
  tab.press_in("Stories", "enter")
  expect Set.of(read_by_keyboard(tab))
    == Set.of(endings.map(found => found.story.topic(found.drift).ending))
}

test "no words are kept where only a mouse can find them" {
  tab = open_with(`{"delay":0,"endings":[{"story":"soup","drift":3}]}`)
  for name in ["Stories", "Settings"] {
    tab.click(name)
    expect tab.count(css("body [title], body title")) == 0
    tab.press("escape")
  }
}
