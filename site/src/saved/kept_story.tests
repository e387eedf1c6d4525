import test_tabs { css, open_tab, role, wait }
import ../listener { Listener, sound_count }
import ../player {
  agree, answer, change_setting, choose_story, coaching, filled_in, label, listen, open_checked,
  open_with, progress, saved_delay, saved_setting, soup_turns, soup_with, subtitles, transcript,
  usual_step,
}
import ../sound/speaker { Speaker }

with test_tabs, Speaker = Listener {}

// What a new tab opens at.
fn kept_progress() -> Text {
  tab = open_tab("/")
  shown = progress(tab)
  tab.close()
  shown
}

test "a reload reopens the story at its last verdict, and drops a turn that was under way" {
  tab = open_checked()
  agree(tab, 2)
  bar = listen(tab)
  answer(tab, [])
  said = transcript(tab)
  tab.reload()
  sounds = sound_count()
  wait(20s)
  expect sound_count() == sounds and label(tab) == "Carry on"
  expect progress(tab) == "The Borrowed Ladder · 2 of 5 replies"
  expect tab.name_of(css(".yard")) == "A farmyard, where the talk is of the goat"
  expect tab.texts(css(".towel")) == ["🪜", "🐐", "?", "?", "?", "?"]
  expect said.size == 3 and transcript(tab) == said
  expect subtitles(tab) == ["You: …", "Mabel: Take your time. I'll say it again."]
  expect listen(tab) == bar
  expect subtitles(tab) == ["Mabel: That goat is up to something. He's bought a tie."]
  for _ in 0..2 {
    wait(usual_step)
    tab.press("space")
  }

  expect tab.count(css(".tick")) == 2
  tab.reload()
  wait(20s)
  expect progress(tab) == "The Borrowed Ladder · 2 of 5 replies" and transcript(tab) == said
  expect listen(tab) == bar
}

test "a reply is kept from the moment that it's judged" {
  tab = open_checked()
  _ = listen(tab)
  while transcript(tab).is_empty() { wait(50ms) }
  tab.reload()
  expect transcript(tab).size == 1
}

test "a finished story is kept until the next one starts, and a press shows its ending" {
  tab = open_checked()
  for _ in 0..5 { answer(tab, filled_in(listen(tab))) }
  for _ in 0..2 {
    tab.reload()
    expect progress(tab) == "The Borrowed Ladder · 5 of 5 replies"
    expect coaching(tab) == "That was the last reply. Carry on to see how it ends."
    tab.press("space")
    expect tab.texts(css(".ending h2")) == ["From the ladder to the end of the world"]
    expect tab.texts(css(".ending li")) == ["5 changes of subject", "5 flawless bars", "0 shrugs"]
    expect tab.is_visible("Stories · 1 of 18 endings")
  }

  wait(2s)
  tab.press("space")
  tab.reload()
  expect progress(tab) == "Last Night's Soup · 0 of 5 replies" and transcript(tab).is_empty()
}

test "the story that's kept is from the tab that last judged a reply or started one" {
  (one, other) = (open_checked(), open_checked())
  choose_story(other, "A Chance of Rain")
  expect kept_progress() == "A Chance of Rain · 0 of 5 replies"
  expect progress(one) == "The Borrowed Ladder · 0 of 5 replies"

  // Both are in a turn at once, and the one that began first is judged first.
  other.press("space")
  wait(1s)
  agree(one, 1)
  expect kept_progress() == "The Borrowed Ladder · 1 of 5 replies"
  expect progress(other) == "A Chance of Rain · 0 of 5 replies" and transcript(other).size == 1

  // A setting, a dropped turn and a closed tab aren't replies.
  other.press("space")
  change_setting(other, "Hints", "Only Mabel's bar")
  expect kept_progress() == "The Borrowed Ladder · 1 of 5 replies"
  agree(other, 1)
  one.close()
  other.reload()
  expect progress(other) == "A Chance of Rain · 1 of 5 replies" and transcript(other).size == 2
}

test "a story that this version kept still opens" {
  tab = open_checked()
  tab.store(:local, "story", soup_with(soup_turns))
  tab.reload()
  expect progress(tab) == "Last Night's Soup · 5 of 5 replies"
}

test "a story that's damaged or impossible is dropped, and the settings and endings aren't" {
  set_time_limit(120s)
  kept: Text = each(
    "",
    "null",
    `{"story":"soup"}`,
    `{"story":"stew","turns":[]}`,
    soup_with(soup_turns).first_bytes(100),
    soup_with([`{"bar":{"bits":255},"played":{"bits":255}}`]),
    soup_with([soup_turns[1]]),  // This bar is too hard for a first turn.
    soup_with(soup_turns + [soup_turns[4]]),
  )

  tab = open_with(`{"delay":40,"pace":"gallop","endings":[{"story":"rain","drift":1}]}`)
  tab.store(:local, "story", kept)
  tab.reload()
  expect progress(tab) == "The Borrowed Ladder · 0 of 5 replies" and transcript(tab).is_empty()
  answer(tab, listen(tab, 250ms), 250ms)
  tab.reload()
  expect progress(tab) == "The Borrowed Ladder · 1 of 5 replies"
  expect tab.is_visible("Stories · 1 of 18 endings") and saved_delay(tab) == "40 ms late"
  expect saved_setting(tab, "Pace") == "gallop"
}

test "when storage is full the story goes on, and all of it is kept once there's room" {
  tab = open_checked()
  tab.set_storage_full(true)
  agree(tab, 2)
  expect coaching(tab) == "She heard “Agree”, loud and clear. She didn't expect that."
  expect progress(tab) == "The Borrowed Ladder · 2 of 5 replies"
  tab.set_storage_full(false)
  agree(tab, 1)
  tab.reload()
  expect progress(tab) == "The Borrowed Ladder · 3 of 5 replies"
}

test "a story that can't be kept says so, and leaves a phone's button clear" {
  set_time_limit(120s)
  warning = "This browser couldn't save the story, so a reload may lose it."
  tab = open_checked()
  tab.resize(360, 640)
  agree(tab, 1)
  expect not tab.is_visible(warning)
  tab.set_storage_full(true)
  agree(tab, 1)
  expect tab.texts(role(:alert)) == [warning]
  expect not tab.bounding_box(role(:alert)).overlaps(tab.bounding_box(css("#slap")))
  tab.tap(css("#slap"))
  expect label(tab) == "Listen"
  tab.set_storage_full(false)
  wait(12s)
  expect not tab.is_visible(warning)
}

test "a story that couldn't be kept isn't tried again until the next reply" {
  tab = open_checked()
  agree(tab, 1)
  tab.set_storage_full(true)
  agree(tab, 1)
  tab.set_storage_full(false)
  wait(11s)
  expect tab.texts(role(:alert))
    == ["This browser couldn't save the story, so a reload may lose it."]
  expect kept_progress() == "The Borrowed Ladder · 1 of 5 replies"
  agree(tab, 1)
  expect tab.count(role(:alert)) == 0 and kept_progress() == "The Borrowed Ladder · 3 of 5 replies"
}
