import test_tabs { css, open_tab, wait }
import ../listener { Listener }
import ../player {
  answer, change_setting, check_by_button, check_from_settings, coaching, label, lane, listen,
  open_checked, open_with, usual_step,
}
import ../sound/speaker { Speaker }

with test_tabs, Speaker = Listener {}

test "the pace that's chosen is the one that's played and judged" {
  (pace, step_time) = each(("Amble", 460ms), ("Gallop", 250ms))
  tab = open_checked()
  tab.click("Settings")
  tab.type("Pace", pace)
  tab.click("Back to the yard")
  answer(tab, listen(tab, step_time), step_time)
  expect coaching(tab) == "She heard “Agree”, loud and clear."
}

test "fewer hints hide the patterns until the verdict" {
  (hints, slaps_shown) = each(("Only Mabel's bar", 4), ("None: play by ear", 0))
  tab = open_checked()
  change_setting(tab, "Hints", hints)
  expect listen(tab).size == slaps_shown and tab.count(css(".slapped")) == slaps_shown
  answer(tab, [])
  expect lane(tab, "hers").size == 4 and tab.count(css(".slapped")) == 16
}

test "after a change of headphones, the page suggests a sound check, which mends it" {
  set_time_limit(120s)
  tab = open_checked()
  bar = listen(tab)
  wait(usual_step)
  answer(tab, bar)
  expect tab.has_text(css(".coaching"), "A step late? Try the sound check in Settings.")
  check_from_settings(tab, usual_step)
  next_bar = listen(tab)
  wait(usual_step)
  answer(tab, next_bar)
  expect tab.has_text(css(".coaching"), "She heard “Agree”, loud and clear.")
}

test "a delay can be set by hand, in place of a sound check" {
  tab = open_tab("/")
  tab.click("Settings")
  expect tab.texts(css(".delay")) == ["Device delay: not measured yet"]
  tab.type("Device delay", "-40")
  expect tab.texts(css(".delay")) == ["Device delay: 40 ms early"]
  tab.press("escape")
  tab.press("space")
  expect label(tab) == "Listen"
}

test "a second sound check that fails keeps the first one's delay" {
  tab = open_with(`{"delay":120}`)
  tab.click("Settings")
  tab.click("Run a sound check")
  wait(17s)
  expect coaching(tab) == "That needs six steady taps. The delay stays at 120 ms late."
  expect label(tab) == "Carry on"
}

test "the game can be played when nothing can be saved, or what's saved is nonsense" {
  set_time_limit(120s)
  tab = open_with(`{"delay":99999}`)
  tab.set_storage_full(true)
  check_by_button(tab, 0ms)
  answer(tab, listen(tab))
  expect coaching(tab) == "She heard “Agree”, loud and clear."
}

test "each setting is kept, and leaves the others and the endings alone" {
  tab = open_with(`{"endings":[{"story":"rain","drift":1}]}`)
  tab.click("Settings")
  tab.click("Sound")
  tab.type("Hints", "Only Mabel's bar")
  tab.type("Pace", "Amble")
  tab.type("Device delay", "599")
  tab.reload()
  expect tab.is_visible("Stories · 1 of 18 endings")
  tab.click("Settings")
  expect ["Hints", "Pace", "Device delay"].map(name => tab.value(name))
    == ["her_bar", "amble", "599"]
  expect not tab.is_checked("Sound")
}

test "the slider offers just the delays that can be corrected" {
  tab = open_tab("/")
  tab.click("Settings")
  expect tab.attribute("Device delay", "min") == "-150"
  expect tab.attribute("Device delay", "max") == "2500"
}
