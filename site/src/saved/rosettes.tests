import test_tabs { BrowserTab, open_tab, role, wait }
import ../learner { attend, choose_practice, pass, pass_times, rosettes, standing }
import ../listener { Listener, times_of }
import ../player {
  change_setting, check_from_settings, filled_in, label, open_checked, open_with, progress,
  subtitles, transcript,
}
import ../sound/speaker { Speaker }

with test_tabs, Speaker = Listener {}

fn set_pace(tab: BrowserTab, pace: Str) -> Duration {
  change_setting(tab, "Pace", pace)
  match pace {
    "Amble" => 460ms
    "Trot" => 360ms
    else => 250ms
  }
}

fn finish(tab: BrowserTab, lesson: Str, pace: Str) {
  choose_practice(tab, lesson)
  pass_times(tab, 5, set_pace(tab, pace))
}

test "five passes earn a rosette, which outlasts a reload, and the next level follows" {
  set_time_limit(120s)
  tab = open_with(`{"delay":40}`)
  choose_practice(tab, "Object, level 1")
  first = pass(tab, late: 40ms)
  expect first.drawn_bar == first.bar and first.drawn_reply == filled_in(first.bar)
  expect first.clucks.size == 4 and first.clucks == filled_in(first.bar)
  expect times_of([:your_slap])[1..] == times_of([:cluck]).map(time => time + 2880 + 40)
  for dots in [4, 0, 0, 0] {
    later = pass(tab, late: 40ms)
    expect later.dots == dots and later.drawn_bar.size == dots and later.clucks.is_empty()
  }

  expect subtitles(tab) == ["Mabel: Three in a row! That earns the Trot rosette."]
  expect times_of([:fanfare]).size == 1
  next = attend(tab)
  expect standing(tab) == ["Object, level 2 · run 0 of 3", "Stage 1: With the hen"]
  expect next.clucks == filled_in(next.bar)
  tab.reload()
  expect rosettes(tab) == ["Object, level 1: Trot"]
  expect progress(tab) == "The Borrowed Ladder · 0 of 5 replies" and transcript(tab).is_empty()
  expect tab.is_visible("Stories · 0 of 18 endings")
}

test "a rosette has the slowest pace by ear, and only a faster one replaces it" {
  set_time_limit(120s)
  tab = open_checked()
  choose_practice(tab, "Ask why, level 5")
  for pace in ["Amble", "Amble", "Gallop", "Trot", "Gallop"] { _ = pass(tab, set_pace(tab, pace)) }
  expect rosettes(tab) == ["Ask why, level 5: Trot"] and label(tab) == "To the story"
  tab.press("space")
  expect standing(tab).is_empty() and label(tab) == "Say hello"
  wait(15s)
  expect transcript(tab).is_empty()
  finish(tab, "Ask why, level 5", "Amble")
  expect rosettes(tab) == ["Ask why, level 5: Trot"]
  finish(tab, "Ask why, level 5", "Gallop")
  expect rosettes(tab) == ["Ask why, level 5: Gallop"]
}

test "after a sound check, a finished lesson still leads to the next level" {
  set_time_limit(120s)
  tab = open_checked()
  finish(tab, "Agree, level 4", "Trot")
  check_from_settings(tab, 0ms)
  expect label(tab) == "Next level"
  expect attend(tab).clucks.size == 4 and standing(tab)[0] == "Agree, level 5 · run 0 of 3"
}

test "two tabs each keep their rosettes, and a slower one from either replaces nothing" {
  set_time_limit(120s)
  (one, other) = (open_checked(), open_checked())
  finish(one, "Agree, level 1", "Gallop")
  finish(other, "Agree, level 1", "Amble")
  finish(other, "Object, level 1", "Amble")
  for tab in [open_tab("/"), one] {
    expect rosettes(tab) == ["Agree, level 1: Gallop", "Object, level 1: Amble"]
  }
}

test "two tabs that finish lessons at the same moment both keep their rosettes" {
  set_time_limit(120s)
  tabs = [open_checked(), open_checked()]
  var replies = List<List<Int>>()
  for i, tab in tabs {
    choose_practice(tab, "Agree, level {i + 1}")
    pass_times(tab, 4)

    // The last try is heard and then dropped, so that the tabs can play it side by side.
    replies.push(attend(tab).bar)
    expect rosettes(tab).is_empty()
  }

  for tab in tabs { tab.press("space") }
  wait(360ms * 20)
  for step in 0..8 {
    for i, tab in tabs {
      if replies[i].has(step) { tab.press("space") }
    }

    wait(360ms)
  }

  wait(1s)
  expect rosettes(open_tab("/")) == ["Agree, level 1: Trot", "Agree, level 2: Trot"]
}

test "a rosette that this version kept still shows, even if all else is damaged" {
  tab = open_with("\{")
  tab.store(:local, "story", "\{")
  for key in ["ask/5/amble", "ask/5/gallop", "object/1/trot", "agree/6/trot"] {
    tab.store(:local, "rosette/{key}", "earned")
  }

  tab.reload()
  expect rosettes(tab) == ["Object, level 1: Trot", "Ask why, level 5: Gallop"]
}

test "when storage is full practice goes on, and the rosette is kept once there's room" {
  set_time_limit(120s)
  tab = open_checked()
  tab.set_storage_full(true)
  choose_practice(tab, "Agree, level 1")
  pass_times(tab, 6)
  expect standing(tab) == ["Agree, level 2 · run 0 of 3", "Stage 2: From her bar"]
  expect rosettes(tab) == ["Agree, level 1: Trot"]
  expect tab.texts(role(:alert))
    == ["This browser couldn't save a rosette, so a reload may lose it."]
  tab.set_storage_full(false)
  wait(5s)
  expect tab.count(role(:alert)) == 0
  tab.reload()
  expect rosettes(tab) == ["Agree, level 1: Trot"]
}
