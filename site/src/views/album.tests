import test_tabs { BrowserTab, css, wait }
import ../listener { Listener }
import ../player {
  agree, answer, choose_story, label, listen, open_checked, open_with_endings, progress, subtitles,
  transcript,
}
import ../sound/speaker { Speaker }

with test_tabs, Speaker = Listener {}

test "the album shows just the endings that were found, each under its own story" {
  tab = open_with_endings([("soup", 2), ("rain", 5)], each(:old_form, :todays_form))
  expect tab.is_visible("Stories · 2 of 18 endings")
  tab.click("Stories")
  expect tab.texts(css(".story ol")) == ["? ? ? ? ? ?", "? ? 💍 ? ? ?", "? ? ? ? ? 🦕"]
}

test "Space begins the story that was just chosen" {
  tab = open_checked()
  choose_story(tab, "A Chance of Rain")
  tab.press("space")
  expect subtitles(tab) == ["Mabel: It's going to rain at ten past three."]
}

test "a turn isn't judged behind a dialog" {
  tab = open_checked()
  tab.press("space")
  tab.click("Stories")
  wait(15s)
  tab.press("escape")
  expect label(tab) == "Say hello"
}

// Tabs through the open dialog, with Enter on each keepsake, and returns all the prose that it saw.
fn read_by_keyboard(tab: BrowserTab) -> List<Text> {
  var seen = List<Text>()
  for _ in 0..tab.count(css("dialog button")) {
    tab.press("shift+tab")
    if tab.count(css(".story ol:focus-within")) == 1 { tab.press("enter") }
    seen += tab.texts(css(".story p"))
  }

  seen
}

test "an ending that was found can be read again without a mouse" {
  tab = open_with_endings([("soup", 3)], each(:old_form, :todays_form))
  tab.press_in("Stories", "enter")
  expect read_by_keyboard(tab)
    .has("The police never find the diamonds. The hen retires to Monaco, and doesn't write.")
}

test "the keyboard reaches every ending that was found, and no other" {
  parity = each(0, 1)
  endings = Story.all.flat_map(story => [0, 2, 4].map(even => (story, even + parity)))
  named: List<(Text, Int)> = endings.map(((story, drift)) => ("{story.name}", drift))
  tab = open_with_endings(named, each(:old_form, :todays_form))
  tab.press_in("Stories", "enter")
  expect Set.of(read_by_keyboard(tab))
    == Set.of(endings.map(((story, drift)) => story.topic(drift).ending))
}

test "pressing an ending shows its words in place of the last, and pressing it again hides them" {
  tab = open_with_endings([("soup", 3)], :old_form)
  tab.store(:local, "ending/soup/2", "earned")
  tab.reload()
  expect tab.is_visible("Stories · 2 of 18 endings")
  tab.click("Stories")
  for (pressed, opening) in [
    ("💎", "The police never find the diamonds."),
    ("💍", "It's a beautiful service."),
  ] {
    tab.click(css(".found button", text: pressed))
    expect tab.texts(css(".words p")) is [words] and words.starts_with(opening)
    expect tab.texts(css(".found [aria-expanded=true]")) == [pressed]
    expect tab.count(css(".found [aria-expanded=false]")) == 1
  }

  tab.click(css(".found button", text: "💍"))
  expect tab.count(css(".words p")) == 0
  expect tab.texts(css(".found [aria-expanded=false]")) == ["💍", "💎"]
}

test "no words are kept where only a mouse can find them" {
  tab = open_with_endings([("soup", 3)], each(:old_form, :todays_form))
  for name in ["Stories", "Settings"] {
    tab.click(name)
    expect tab.count(css("body [title], body title")) == 0
    tab.press("escape")
  }
}

const question = "Start Last Night's Soup?"

test "Start asks before it drops a half-told story, and declining changes nothing" {
  tab = open_checked()
  agree(tab, 2)
  before = (progress(tab), transcript(tab), subtitles(tab), tab.stored(:local, "story"))
  choose_story(tab, "Last Night's Soup")
  expect tab.is_visible(question)
  expect tab.is_visible(
    "You're 2 replies into The Borrowed Ladder, and that conversation will be lost."
  )

  tab.click("Keep talking")
  expect (progress(tab), transcript(tab), subtitles(tab), tab.stored(:local, "story")) == before
  tab.click("Start Last Night's Soup")
  tab.click("Start afresh")
  tab.reload()
  expect progress(tab) == "Last Night's Soup · 0 of 5 replies" and transcript(tab).is_empty()
  for story in Story.all {
    choose_story(tab, story.title)
    expect tab.count(css("dialog")) == 0 and progress(tab) == "{story.title} · 0 of 5 replies"
  }
}

test "Start asks from one understood reply to four, even for the same story, and shrugs don't count" {
  set_time_limit(120s)
  (replies, asks) = each((0, false), (1, true), (4, true), (5, false))
  tab = open_checked()
  _ = listen(tab)
  answer(tab, [])
  agree(tab, replies)
  choose_story(tab, "The Borrowed Ladder")
  expect tab.is_visible("Start The Borrowed Ladder?") == asks
  expect transcript(tab).size == if asks { replies + 1 } else { 0 }
}

test "the question can be answered by keyboard, and none of those keys is a slap" {
  set_time_limit(120s)
  key = each("enter", "space")
  tab = open_checked()
  agree(tab, 1)
  tab.press_in("Stories", key)
  tab.focus("Start Last Night's Soup")
  for way_out in ["escape", key] {
    tab.press(key)
    expect tab.is_visible(question) and tab.is_focused("Keep talking")
    tab.press(way_out)
    expect not tab.is_visible(question) and tab.is_focused("Start Last Night's Soup")
    expect progress(tab) == "The Borrowed Ladder · 1 of 5 replies" and label(tab) == "Carry on"
  }

  tab.press(key)
  tab.press("tab")
  tab.press(key)
  expect progress(tab) == "Last Night's Soup · 0 of 5 replies" and label(tab) == "Say hello"
  tab.press("space")
  expect label(tab) == "Listen"
}

test "the question can be answered by a finger, on a small phone" {
  tab = open_checked()
  tab.resize(360, 640)
  agree(tab, 1)
  tab.tap("Stories")
  tab.tap("Start Last Night's Soup")
  tab.tap("Keep talking")
  expect progress(tab) == "The Borrowed Ladder · 1 of 5 replies"
  tab.tap("Start Last Night's Soup")
  tab.tap("Start afresh")
  expect progress(tab) == "Last Night's Soup · 0 of 5 replies" and label(tab) == "Say hello"
}
