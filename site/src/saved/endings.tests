import random
import test_tabs { BrowserTab, css, open_tab, role, wait }
import ../listener { Listener }
import ../player {
  agree, answer, backward, change_setting, choose_story, filled_in, listen, open_checked, open_soup,
  open_with_endings, progress, saved_setting,
}
import ../sound/speaker { Speaker }

with test_tabs, Speaker = Listener {}

fn ending_count(tab: BrowserTab) -> Text { tab.texts(css("[aria-label=Stories] span")).join("") }

fn found_endings(tab: BrowserTab) -> List<Text> {
  tab.click("Stories")
  found = tab.texts(css(".found"))
  tab.press("escape")
  found
}

fn warns_of_ending(tab: BrowserTab) -> Bool {
  tab.texts(role(:alert)).any(warning => warning.contains("an ending"))
}

fn end_story_with_storage_full() -> BrowserTab {
  tab = open_checked()
  agree(tab, 4)
  tab.set_storage_full(true)
  agree(tab, 1)
  tab
}

test "an ending is still there once the next story has begun, and after a reload" {
  tab = open_checked()
  agree(tab, 2)
  answer(tab, backward(listen(tab)))
  agree(tab, 2)
  tab.press("space")
  expect tab.texts(css(".ending h2")) == ["From the ladder to the election"]
  wait(2s)
  tab.press("space")
  tab.reload()
  expect progress(tab) == "Last Night's Soup · 0 of 5 replies" and found_endings(tab) == ["🗳️"]
}

test "an ending that's found again counts once" {
  set_time_limit(120s)
  tab = open_with_endings([("ladder", 0)], each(:old_form, :todays_form))
  answer(tab, listen(tab))
  answer(tab, filled_in(listen(tab)))
  answer(tab, backward(listen(tab)))
  answer(tab, filled_in(listen(tab)))
  answer(tab, listen(tab))
  tab.press("space")
  expect tab.texts(css(".ending h2")) == ["You stuck to the ladder"]
  expect ending_count(tab) == "Stories · 1 of 18 endings"
}

test "an ending that's found while storage is full is kept once there's room" {
  tab = end_story_with_storage_full()
  expect warns_of_ending(tab)
  tab.press("space")
  wait(2s)
  tab.press("space")
  expect progress(tab) == "Last Night's Soup · 0 of 5 replies" and warns_of_ending(tab)
  tab.set_storage_full(false)
  wait(5s)
  expect not warns_of_ending(tab)
  tab.reload()
  expect ending_count(tab) == "Stories · 1 of 18 endings"
}

test "an ending that's saved late doesn't undo another tab's setting" {
  tab = end_story_with_storage_full()
  tab.set_storage_full(false)
  other = open_tab("/")
  change_setting(other, "Pace", "Amble")
  wait(5s)
  for reloaded in [tab, other] {
    reloaded.reload()
    expect ending_count(reloaded) == "Stories · 1 of 18 endings"
      and saved_setting(reloaded, "Pace") == "amble"
  }
}

// What a later visit has, if some other story is the one that's kept by then.
fn later_visit(tab: BrowserTab) -> BrowserTab {
  tab.store(:local, "story", none)
  open_tab("/")
}

test "a finished story that was kept without its ending brings the ending back" {
  tab = open_soup(5, frame_rate: 1)
  tab.press("space")
  expect tab.count(css(".ending")) == 1
  expect ending_count(later_visit(tab)) == "Stories · 1 of 18 endings"
}

type Event = storage_fills | storage_empties | pause | own_setting | other_setting | other_ending

test "whatever surrounds an ending, it's saved or said not to be, and undoes nothing" {
  set_time_limit(240s)
  var rng = random.new(each(0..24)), events: List<Event> = [:storage_fills]
  for _ in 0..6 { events.push(Event.all[rng.below(Event.all.size)]) }
  (tab, other) = (open_soup(4, frame_rate: 1), open_soup(4, frame_rate: 1))
  var endings = List<Text>(), is_full = false, has_other_ended = false, other_hints: Text? = none
  for count, event in events {
    if count == 3 {
      agree(tab, 1)
      endings.extend(tab.texts(css(".towel.current")))
    }

    match event {
      :storage_fills | :storage_empties => {
        is_full = event == :storage_fills
        tab.set_storage_full(is_full)
      }
      :pause => wait(3s)
      :own_setting => change_setting(tab, "Device delay", "{count}")

      // The other tab always finds room.
      :other_setting | :other_ending => {
        tab.set_storage_full(false)
        if event == :other_setting {
          change_setting(other, "Hints", "Only Mabel's bar")
          other_hints = "her_bar"
        } else if not has_other_ended {
          answer(other, filled_in(listen(other)))
          endings.extend(other.texts(css(".towel.current")))
          has_other_ended = true
        }

        tab.set_storage_full(is_full)
      }
    }
  }

  expect endings.all(ending => found_endings(tab).has(ending))
  if warns_of_ending(tab) {
    tab.set_storage_full(false)
    wait(5s)
    expect not warns_of_ending(tab)
  }

  later = later_visit(tab)
  expect found_endings(later).sorted() == endings.sorted()
  expect saved_setting(later, "Hints") == (other_hints else "replies")
}

test "endings that this version and earlier ones kept all show, once each" {
  tab = open_with_endings([("rain", 1), ("ladder", 0)], :old_form)
  for key in ["ladder/0", "soup/5", "soup/6"] { tab.store(:local, "ending/{key}", "earned") }
  tab.reload()
  expect ending_count(tab) == "Stories · 3 of 18 endings" and found_endings(tab).size == 3
}

test "two tabs that tell different stories at once each keep their ending" {
  set_time_limit(120s)
  tabs = [open_checked(), open_checked()]
  choose_story(tabs[1], "Last Night's Soup")
  for _ in 0..5 {
    for tab in tabs { answer(tab, listen(tab)) }
  }

  endings = tabs.map(tab => tab.texts(css(".towel.current"))[0])
  tabs[0].reload()
  tabs[0].click("Stories")
  expect tabs[0].texts(css(".found")) == endings
}
