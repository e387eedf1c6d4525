import test_tabs { BrowserTab, css, open_tab, wait }
import ../learner {
  attend, attend_first_turn, choose_practice, miss, pass, pass_times, rosettes, standing, steps_in,
}
import ../listener { Listener }
import ../player {
  agree, answer, backward, check_by_button, check_from_settings, choose_story, coaching, label,
  lane, listen, open_checked, open_touch_screen, open_with, progress, saved_delay, subtitles,
  tap_along, transcript, usual_step,
}
import ../sound/speaker { Speaker }

with test_tabs, Speaker = Listener {}

test "the stage decides what's drawn until the verdict, whatever the hints" {
  set_time_limit(120s)
  hints = each("replies", "by_ear")
  tab = open_with("\{\"delay\":0,\"hints\":\"{hints}\"}")
  choose_practice(tab, "Ask why, level 3")
  expect standing(tab) == ["Ask why, level 3 · run 0 of 3", "Stage 1: With the hen"]
  first = pass(tab)
  expect first.drawn_bar == first.bar and first.drawn_reply == backward(first.bar)
  expect first.clucks == backward(first.bar)
  expect coaching(tab) == "A pass. She heard “Ask why”, loud and clear."
  expect standing(tab)[1] == "Stage 2: From her bar"
  second = pass(tab)
  expect second.bar != first.bar and second.drawn_bar == second.bar and second.dots == 4
  third = miss(tab)
  expect third.dots == 0 and second.clucks.is_empty() and third.clucks.is_empty()
  expect lane(tab, "hers") == third.bar and lane(tab, "reply-ask") == backward(third.bar)
}

test "a miss by ear sets the run back, and the pass that follows with the hen doesn't count" {
  set_time_limit(120s)
  tab = open_checked()
  choose_practice(tab, "Agree, level 1")
  pass_times(tab, 4)
  expect standing(tab) == ["Agree, level 1 · run 2 of 3", "Stage 3: By ear"]
  missed = miss(tab)
  expect standing(tab) == ["Agree, level 1 · run 0 of 3", "Stage 3: By ear"]
  expect subtitles(tab) == ["Mabel: Same bar again, with the hen."] and label(tab) == "Try again"
  again = pass(tab)
  expect again.bar == missed.bar and again.dots == 8 and again.clucks == missed.bar
  expect standing(tab) == ["Agree, level 1 · run 0 of 3", "Stage 3: By ear"]
  next = pass(tab)
  expect next.bar != missed.bar and next.dots == 0 and next.clucks.is_empty()
  _ = pass(tab)
  expect label(tab) == "Carry on" and rosettes(tab).is_empty()
  _ = pass(tab)
  expect standing(tab)[0] == "Agree, level 1 · run 3 of 3" and label(tab) == "Next level"
  expect rosettes(tab) == ["Agree, level 1: Trot"]
}

test "a reply that's a whole step late brings the advice on timing" {
  tab = open_checked()
  choose_practice(tab, "Agree, level 1")
  _ = pass(tab, late: usual_step)
  expect subtitles(tab)
    == ["Mabel: Same bar again, with the hen. A step late? Try the sound check in Settings."]
}

test "on a first visit, sound checks come first, and the lesson follows" {
  set_time_limit(120s)
  tab = open_with(`{}`)
  choose_practice(tab, "Agree, level 1")
  tab.press("space")
  expect label(tab) == "Tap along" and tab.is_visible("Back to the story")
  tap_along(tab, 700ms)
  expect label(tab) == "Check again"
  check_by_button(tab, 700ms)
  expect saved_delay(tab) == "700 ms late"
  hen = attend(tab).clucks
  wait(700ms)
  answer(tab, hen)
  expect coaching(tab) == "A pass. She heard “Agree”, loud and clear."
  expect standing(tab) == ["Agree, level 1 · run 0 of 3", "Stage 2: From her bar"]
}

test "a try that's interrupted for a sound check isn't a miss, and comes again" {
  set_time_limit(120s)
  tab = open_checked()
  choose_practice(tab, "Object, level 2")
  pass_times(tab, 3)
  dropped = attend(tab)
  for _ in 0..2 {
    wait(usual_step)
    tab.press("space")
  }

  expect tab.count(css(".tick")) == 2
  check_from_settings(tab, 60ms)
  expect coaching(tab) == "Your taps arrive 60 ms late. That's now corrected."
  expect standing(tab) == ["Object, level 2 · run 1 of 3", "Stage 3: By ear"]
  again = pass(tab, late: 60ms)
  expect again.bar == dropped.bar and again.dots == 0 and again.clucks.is_empty()
  expect standing(tab)[0] == "Object, level 2 · run 2 of 3"
}

test "opening Practice drops a turn, and its bar comes back after a lesson" {
  tab = open_checked()
  bar = listen(tab)
  tab.click("Practice")
  wait(15s)
  tab.click("Object, level 5")
  _ = attend(tab)
  tab.click("Back to the story")
  wait(15s)
  expect standing(tab).is_empty() and transcript(tab).is_empty() and label(tab) == "Say hello"
  expect listen(tab) == bar
}

test "Start still asks first, and a reload or a new story ends a lesson" {
  set_time_limit(120s)
  tab = open_checked()
  agree(tab, 2)
  tab.click("Practice")
  expect not tab.is_visible("Rehearse with Agree")
  tab.click("Agree, level 1")
  pass_times(tab, 2)
  choose_story(tab, "Last Night's Soup")
  tab.click("Keep talking")
  tab.press("escape")
  expect standing(tab)[1] == "Stage 3: By ear"
  tab.reload()
  expect progress(tab) == "The Borrowed Ladder · 2 of 5 replies" and transcript(tab).size == 2
  expect standing(tab).is_empty()
  choose_practice(tab, "Agree, level 1")
  expect standing(tab)[1] == "Stage 1: With the hen"
  choose_story(tab, "Last Night's Soup")
  tab.click("Start afresh")
  expect standing(tab).is_empty() and progress(tab) == "Last Night's Soup · 0 of 5 replies"
}

test "practice in one tab doesn't write over the story that another has kept" {
  (one, other) = (open_checked(), open_checked())
  choose_practice(one, "Object, level 1")
  agree(other, 1)
  wait(2s)  // The tabs share a Listener, so her retort there has to finish.
  kept = ["story", "profile"].map(key => other.stored(:local, key))
  _ = pass(one)
  _ = miss(one)
  one.click("Back to the story")
  expect ["story", "profile"].map(key => other.stored(:local, key)) == kept
  expect progress(open_tab("/")) == "The Borrowed Ladder · 1 of 5 replies"
}

test "a lesson can be chosen and left by keyboard, and none of those keys is a slap" {
  key = each("enter", "space")
  tab = open_checked()
  tab.press_in("Practice", key)
  tab.press("tab")
  tab.press(key)
  expect standing(tab)[0] == "Agree, level 2 · run 0 of 3" and label(tab) == "Let's go"
  tab.press(key)
  expect label(tab) == "Listen"
  tab.press("shift+tab")
  expect tab.is_focused("Back to the story")
  tab.press(key)
  expect standing(tab).is_empty() and label(tab) == "Say hello" and tab.is_focused(css("#slap"))
}

test "practice can be played by a finger, and fits on the screen with the button" {
  set_time_limit(120s)
  (width, height) = each((360, 640), (844, 390), (1366, 680))
  tab = open_touch_screen(`{"delay":0}`, width, height)
  expect tab.bounding_box(css("h1")).height < 30.0  // The title still fits on one line.
  tab.tap("Practice")
  expect not tab.overflows_horizontally(css("dialog"))
  tab.tap("Ask why, level 5")
  tab.tap(css("#slap"))
  wait(usual_step * 19)

  // This is the longest verdict, with all eight steps wrong.
  reply = lane(tab, "reply-ask")
  for step in 0..8 {
    wait(usual_step)
    if not reply.has(step) { tab.tap(css("#slap")) }
  }

  wait(2500ms)
  expect tab.count(css(".tick")) == 4 and label(tab) == "Try again"
  button = tab.bounding_box(css("#slap"))
  expect button.y + button.height <= F64(height)
  expect not tab.overflows_horizontally(css("html, .panel"))
  tab.tap("Back to the story")
  expect standing(tab).is_empty()
}

test "the bar that got a shrug can be rehearsed, and is still waiting in the story" {
  set_time_limit(120s)
  tab = open_checked()
  bar = steps_in("x.x.x..x")
  attend_first_turn(tab, bar)
  answer(tab, [])
  kept = tab.stored(:local, "story")
  tab.click("Practice")
  expect tab.name_of(css(".rehearsal .steps")) == "Slaps on steps 1, 3, 5, 8"
  tab.click("Rehearse with Object")
  for (played, verdict) in [
    (".x.x.xx.", "A pass. She heard “Object”, loud and clear."),
    (".x.x.x..", "A pass. She heard “Object”, with step 7 missing."),
    (".x.xx.x.", "A miss. She heard “Object”, with step 6 missing and step 5 extra."),
    (".x.x.x.x", "A miss. She shrugs, with step 7 missing and step 8 extra."),
    (
      "x..x.x.x",
      "A miss. She heard “Ask why”, with steps 2 and 7 missing and steps 1 and 8 extra.",
    ),
  ] {
    heard = attend(tab)
    expect heard.bar == bar and heard.clucks == [1, 3, 5, 6] and heard.dots == 8
    answer(tab, steps_in(played))
    expect coaching(tab) == verdict and standing(tab) == ["Object, rehearsal", "With the hen"]
  }

  tab.click("Back to the story")
  expect progress(tab) == "The Borrowed Ladder · 0 of 5 replies" and transcript(tab).size == 1
  expect tab.stored(:local, "story") == kept
  resumed = attend(tab)
  expect resumed.bar == bar and resumed.clucks.is_empty()
  expect rosettes(tab).is_empty()
}

test "a rehearsal outlasts a sound check and any number of passes, and earns nothing" {
  set_time_limit(120s)
  tab = open_checked()
  bar = miss(tab).bar
  tab.reload()
  choose_practice(tab, "Rehearse with Ask why")
  pass_times(tab, 5)
  check_from_settings(tab, 0ms)
  expect pass(tab).clucks == backward(bar) and rosettes(tab).is_empty()

  // Once she has understood a reply to it, it's no longer offered.
  tab.click("Back to the story")
  agree(tab, 1)
  tab.click("Practice")
  expect not tab.is_visible("Rehearse with Ask why")
}

fn drop_a_try(tab: BrowserTab) {
  _ = attend(tab)
  tab.click("Practice")
  tab.press("escape")
}

test "Mabel says what each stage takes away, and so does the line that waits after a dropped try" {
  tab = open_checked()
  choose_practice(tab, "Agree, level 1")
  expect subtitles(tab) == ["Mabel: This is only practice. The story can wait."]
  _ = pass(tab)
  expect subtitles(tab) == ["Mabel: Good. Now without the hen."]
  drop_a_try(tab)
  expect coaching(tab) == "Work out the reply from Mabel's bar, without the hen."
  _ = pass(tab)
  expect subtitles(tab) == ["Mabel: Good. Now with just your ears."]
  drop_a_try(tab)
  expect coaching(tab) == "Pass three bars in a row, with no dots and no hen."
  _ = pass(tab)
  expect subtitles(tab) == ["Mabel: That's it. And again!"]
}
