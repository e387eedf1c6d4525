import test_tabs { BoundingBox, BrowserTab, css, open_tab, role, wait }
import ../learner { choose_practice, pass_times }
import ../listener { Listener }
import ../player {
  agree, change_setting, check_from_settings, label, open_checked, open_soup, saved_setting,
}
import ../sound/speaker { Speaker }

with test_tabs, Speaker = Listener {}

const sizes = [(360, 640), (390, 664), (667, 375), (844, 390), (1366, 650)]

fn button_places(tab: BrowserTab) -> List<BoundingBox> {
  sizes.map(((width, height)) => {
    tab.resize(width, height)
    tab.bounding_box(css("#slap"))
  })
}

fn expect_in_plain_sight(tab: BrowserTab) {
  for (width, height) in sizes {
    tab.resize(width, height)
    for box in tab.bounding_boxes(role(:alert)) {
      expect 0.0 <= box.x and box.x + box.width <= F64(width)
      expect 0.0 <= box.y and box.y + box.height <= F64(height)
      needed = tab.bounding_boxes(css("#slap, .panel, .subtitles, .masthead > button"))
      expect not needed.any(part => part.overlaps(box))
    }
  }
}

test "the warning that the story wasn't saved is in sight, and the button stays put" {
  set_time_limit(120s)
  tab = open_checked()
  places = button_places(tab)
  tab.set_storage_full(true)
  agree(tab, 1)
  expect_in_plain_sight(tab)
  expect button_places(tab) == places
  tab.tap(css("#slap"))
  expect label(tab) == "Listen"
}

type Saving = ending | rosette | sound_check | setting

fn fail_to_save(tab: BrowserTab, saving: Saving) {
  tab.set_storage_full(true)
  match saving {
    :ending => agree(tab, 1)
    :rosette => {
      choose_practice(tab, "Agree, level 1")
      pass_times(tab, 5)
    }
    :sound_check => check_from_settings(tab, 40ms)
    :setting => change_setting(tab, "Hints", "Only Mabel's bar")
  }
}

test "whatever can't be saved, one warning names it in plain sight, and the button still works" {
  set_time_limit(240s)
  (savings, words): (List<Saving>, Text) = each(
    ([:ending], "an ending or the story, so a reload may lose them"),
    ([:rosette], "a rosette, so a reload may lose it"),
    ([:sound_check], "a setting, so a reload may lose it"),
    (
      [:ending, :rosette, :setting],
      "an ending, a rosette, a setting or the story, so a reload may lose them",
    ),
  )

  tab = open_soup(4)
  for saving in savings { fail_to_save(tab, saving) }
  expect_in_plain_sight(tab)
  expect tab.texts(role(:alert)) == ["This browser couldn't save {words}."]
  earlier = label(tab)
  tab.resize(360, 640)
  tab.tap(css("#slap"))
  expect label(tab) != earlier
}

test "a warning stays in sight above each dialog, and over the transcript" {
  set_time_limit(120s)
  tab = open_soup(4)
  fail_to_save(tab, :setting)
  for name in ["Settings", "Stories", "Practice"] {
    tab.click(name)
    expect_in_plain_sight(tab)

    // This fails if anything covers it.
    tab.hover(role(:alert))
    tab.press("escape")
  }

  tab.scroll_by(css(".subtitles"), 0.0, 500.0)
  expect tab.bounding_box(css(".masthead")).y < -100.0 and tab.bounding_box(role(:alert)).y >= 0.0
}

test "a warning of an unsaved setting goes once there's room for it" {
  tab = open_checked()
  fail_to_save(tab, :setting)
  expect tab.count(role(:alert)) == 1
  tab.set_storage_full(false)
  wait(5s)
  expect tab.count(role(:alert)) == 0
  tab.reload()
  expect saved_setting(tab, "Hints") == "her_bar"
}

test "a setting that couldn't be saved doesn't undo another tab's, and is warned of until a reload" {
  tab = open_checked()
  fail_to_save(tab, :setting)
  tab.set_storage_full(false)
  change_setting(open_tab("/"), "Pace", "Amble")
  wait(11s)
  expect tab.texts(role(:alert))
    == ["This browser couldn't save a setting, so a reload may lose it."]
  tab.reload()
  expect tab.count(role(:alert)) == 0
  expect saved_setting(tab, "Pace") == "amble" and saved_setting(tab, "Hints") == "replies"
}
