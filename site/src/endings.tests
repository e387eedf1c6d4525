import test_tabs { BrowserTab, css, open_tab, role, wait }
import ./player { Listener, agree, open_checked, progress }
import ./sound/speaker { Speaker }

with test_tabs, Speaker = Listener {}

fn ending_count(tab: BrowserTab) -> Text { tab.texts(css("[aria-label=Stories] span")).join("") }

fn warns_of_ending(tab: BrowserTab) -> Bool {
  tab.texts(role(:alert)).any(warning => warning.contains("an ending"))
}

fn end_story_with_storage_full() -> BrowserTab {
  tab = open_checked()
  agree(tab, 4)
  tab.set_storage_full(true)
  agree(tab, 1)
  tab
}

fn pace(tab: BrowserTab) -> Text {
  tab.click("Settings")
  shown = tab.value("Pace")
  tab.press("escape")
  shown
}

test "an ending that's found while storage is full is kept once there's room" {
  tab = end_story_with_storage_full()
  expect warns_of_ending(tab)
  tab.press("space")
  wait(2s)
  tab.press("space")
  expect progress(tab) == "Last Night's Soup · 0 of 5 replies" and warns_of_ending(tab)
  tab.set_storage_full(false)
  wait(5s)
  expect not warns_of_ending(tab)
  tab.reload()
  expect ending_count(tab) == "Stories · 1 of 18 endings"
}

test "an ending that's saved late doesn't undo another tab's setting" {
  tab = end_story_with_storage_full()
  tab.set_storage_full(false)
  other = open_tab("/")
  other.click("Settings")
  other.type("Pace", "Amble")
  wait(5s)
  for reloaded in [tab, other] {
    reloaded.reload()
    expect ending_count(reloaded) == "Stories · 1 of 18 endings" and pace(reloaded) == "amble"
  }
}
