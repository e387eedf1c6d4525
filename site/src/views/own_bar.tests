import test_tabs { BrowserTab, css, wait }
import ../learner {
  attend, attend_first_turn, choose_practice, miss, pass, pass_times, rosettes, standing, steps_in,
}
import ../listener { Listener, her_slaps, result_sounds, sound_count, times_of }
import ../player {
  answer, answer_by, coaching, is_shrugging, label, lane, listen, open_checked, open_touch_screen,
  open_with, progress, tap_along, transcript, usual_step,
}
import ../sound/speaker { Speaker }
import ../sound/synth { Sound }

with test_tabs, Speaker = Listener {}

// The steps as a screen reader is given them.
fn shown(tab: BrowserTab) -> Text {
  List
    .filled_by(8, step => match tab.attribute("Slap on step {step + 1}", "aria-pressed") {
      some("true") => "x"
      some("false") => "."
      else => "?"
    })
    .join("")
}

// The numbers of the steps to press, for them to show this.
fn steps_to_switch(tab: BrowserTab, wanted: Str) -> List<Int> {
  now = shown(tab)
  [1, 2, 3, 4, 5, 6, 7, 8].filter(number => now[number - 1] != wanted[number - 1])
}

fn rehearse(tab: BrowserTab, bar: Str, reply: Str) {
  tab.click("Practice")
  for number in steps_to_switch(tab, bar) { tab.click("Slap on step {number}") }
  tab.click("Rehearse your own bar with {reply}")
}

fn stored(tab: BrowserTab) -> List<(Text, Text?)> {
  tab.stored_keys(:local).map(key => (key, tab.stored(:local, key)))
}

test "Mabel slaps your own bar and the hen replies, pass after pass, and nothing is saved" {
  set_time_limit(120s)
  tab = open_with(`{"delay":40,"pace":"trot"}`)
  kept = stored(tab)
  tab.click("Practice")
  expect shown(tab) == "x.x.x..x"
  expect tab.texts(css(".switch")) == ["1", "2", "3", "4", "5", "6", "7", "8"]
  tab.click("Slap on step 6")
  tab.click("Slap on step 8")
  expect shown(tab) == "x.x.xx.."
  tab.click("Rehearse your own bar with Object")
  wait(5s)
  expect label(tab) == "Let's go" and standing(tab) == ["Object, rehearsal", "With the hen"]
  for _ in 0..6 {
    heard = attend(tab)
    expect heard.bar == [0, 2, 4, 5] and heard.clucks == [1, 3, 6, 7]
    wait(40ms)
    answer(tab, steps_in(".x.x..xx"))
    expect coaching(tab) == "A pass. She heard “Object”, loud and clear."
  }

  expect rosettes(tab).is_empty() and stored(tab) == kept
}

test "a try on your own bar is read and judged as usual" {
  set_time_limit(120s)
  tab = open_checked()
  rehearse(tab, ".xx.x.x.", "Ask why")
  for (played, verdict) in [
    (".x.x.xx.", "A pass. She heard “Ask why”, loud and clear."),
    (".x.x.x..", "A pass. She heard “Ask why”, with step 7 missing."),
    (".xx.x.x.", "A miss. She heard “Agree”, with steps 4 and 6 missing and steps 3 and 5 extra."),
    ("........", "A miss. She shrugs, with steps 2, 4, 6 and 7 missing."),
  ] {
    expect attend(tab).bar == steps_in(".xx.x.x.")
    answer(tab, steps_in(played))
    expect coaching(tab) == verdict
  }
}

test "your own bar leaves the shrugged one on offer, and waiting in the story" {
  set_time_limit(120s)
  tab = open_checked()
  attend_first_turn(tab, steps_in("x.x.x..x"))
  answer(tab, [])
  kept = stored(tab)
  rehearse(tab, "xxx..x..", "Agree")
  expect pass(tab).bar == steps_in("xxx..x..") and coaching(tab).starts_with("A pass.")
  tab.click("Practice")
  expect shown(tab) == "xxx..x.."
  expect tab.name_of(css(".rehearsal .steps")) == "Slaps on steps 1, 3, 5, 8"
  tab.click("Back to the yard")
  tab.click("Back to the story")
  expect progress(tab) == "The Borrowed Ladder · 0 of 5 replies" and transcript(tab).size == 1
  resumed = attend(tab)
  expect resumed.bar == steps_in("x.x.x..x") and resumed.clucks.is_empty() and stored(tab) == kept

  // The shrugged bar's buttons go by that bar, whatever the steps show.
  choose_practice(tab, "Rehearse with Agree")
  tab.click("Practice")
  expect shown(tab) == "x.x.x..x"
}

test "a bar that was taken for the wrong reply can be rehearsed, until a reload" {
  set_time_limit(120s)
  tab = open_checked()
  attend_first_turn(tab, steps_in("x.x.xx.."))
  answer(tab, steps_in("..xx.x.x"))
  expect coaching(tab) == "She heard “Ask why”, loud and clear. She didn't expect that."
  said = transcript(tab)
  tab.click("Practice")
  expect not tab.is_visible("Rehearse with Agree") and shown(tab) == "x.x.xx.."
  tab.click("Rehearse your own bar with Agree")
  heard = attend(tab)
  expect heard.bar == steps_in("x.x.xx..") and heard.clucks == heard.bar
  tab.reload()
  expect progress(tab) == "The Borrowed Ladder · 1 of 5 replies" and transcript(tab) == said
  expect standing(tab).is_empty()
  tab.click("Practice")
  expect shown(tab) == "x.x.x..x"
}

test "in a lesson the steps show the bar that was passed, and switching them changes nothing" {
  set_time_limit(120s)
  tab = open_checked()
  choose_practice(tab, "Object, level 3")
  pass_times(tab, 2)
  passed = pass(tab).bar
  dropped = attend(tab).bar
  tab.click("Practice")
  expect steps_in(shown(tab)) == passed and dropped != passed
  tab.click("Slap on step 1")
  tab.click("Slap on step 4")
  tab.press("escape")
  expect standing(tab) == ["Object, level 3 · run 1 of 3", "Stage 3: By ear"]
  again = attend(tab)
  expect again.bar == dropped and again.dots == 0 and again.clucks.is_empty()
  tab.click("Practice")
  expect steps_in(shown(tab)) == passed

  // Only choosing a reply takes the lesson's place.
  tab.click("Rehearse your own bar with Agree")
  expect standing(tab) == ["Agree, rehearsal", "With the hen"] and attend(tab).bar == passed
}

test "on a first visit a sound check comes first, and your own bar follows" {
  set_time_limit(120s)
  tab = open_with(`{}`)
  rehearse(tab, "x.xxx...", "Ask why")
  tab.press("space")
  expect label(tab) == "Tap along"
  tap_along(tab, 60ms)
  expect coaching(tab) == "Your taps arrive 60 ms late. That's now corrected."
  tab.click("Practice")
  expect shown(tab) == "x.xxx..."
  tab.click("Back to the yard")
  heard = attend(tab)
  expect heard.bar == steps_in("x.xxx...") and heard.clucks == [3, 4, 5, 7]
}

test "steps that can't be rehearsed stay as they are, a line says why, and practice goes on" {
  set_time_limit(120s)
  (steps, reason) = each(
    ("........", "Mabel needs exactly 4 slaps to be sure of your reply, and this bar has 0."),
    ("..xxxxxx", "Mabel needs exactly 4 slaps to be sure of your reply, and this bar has 6."),
    ("x..xx..x", "Ask why and Agree would sound the same. Try moving one slap."),
    ("x.x.x.x.", "Ask why and Object would sound the same. Try moving one slap."),
  )

  tab = open_checked()
  choose_practice(tab, "Agree, level 1")
  missed = miss(tab).bar
  rehearse(tab, steps, "Object")
  expect shown(tab) == steps and tab.texts(css("dialog [role=alert]")) == [reason]
  tab.click("Slap on step 1")
  expect tab.count(css("dialog [role=alert]")) == 0
  tab.click("Slap on step 1")
  tab.click("Rehearse your own bar with Agree")
  expect tab.texts(css("dialog [role=alert]")) == [reason]
  tab.press("escape")
  expect standing(tab)[0] == "Agree, level 1 · run 0 of 3" and label(tab) == "Try again"
  tab.click("Practice")
  expect steps_in(shown(tab)) == missed and tab.count(css("dialog [role=alert]")) == 0
}

// This is the smallest screen, and the fullest that Practice gets.
fn open_phone_after_shrug(press: fn(BrowserTab)) -> BrowserTab {
  tab = open_touch_screen(`{"delay":0}`, 360, 640)
  tab.set_frame_rate(4)
  press(tab)
  wait(usual_step * 30)
  tab.set_frame_rate(10)
  expect coaching(tab).starts_with("She shrugs.")
  tab
}

fn is_wholly_in_dialog(tab: BrowserTab, target: Str) -> Bool {
  (inner, outer) = (tab.bounding_box(target), tab.bounding_box(css("dialog")))
  inner.y >= outer.y and inner.y + inner.height <= outer.y + outer.height
}

test "on a small phone, your own bar can be set, refused and played by touch alone" {
  set_time_limit(120s)
  tab = open_phone_after_shrug(phone => phone.tap(css("#slap")))
  tab.tap("Practice")
  expect tab.is_visible("Rehearse with Object") and not tab.overflows_horizontally(css("dialog"))
  expect tab.bounding_boxes(css(".switch")).all(box => box.width >= 30.0 and box.height >= 44.0)

  // A refusal is in sight, and doesn't push the replies away.
  tab.tap("Slap on step 1")
  tab.tap("Rehearse your own bar with Object")
  expect is_wholly_in_dialog(tab, css(".refusal"))
  expect is_wholly_in_dialog(tab, "Rehearse your own bar with Object")

  for number in steps_to_switch(tab, "..xxx.x.") { tab.tap("Slap on step {number}") }
  tab.tap("Rehearse your own bar with Object")
  wait(1s)
  expect label(tab) == "Let's go"
  tab.tap(css("#slap"))
  wait(usual_step * 19)
  expect lane(tab, "hers") == steps_in("..xxx.x.")
  answer_by(steps_in("xx...x.x"), usual_step, () => tab.tap(css("#slap")))
  expect coaching(tab) == "A pass. She heard “Object”, loud and clear."
}

fn tab_to(tab: BrowserTab, target: Str) {
  for _ in 0..30 {
    if not tab.is_focused(target) { tab.press("tab") }
  }

  expect tab.is_focused(target)
}

test "on a small phone, your own bar can be set by keyboard alone, and no key there is a slap" {
  set_time_limit(120s)
  key = each("space", "enter")
  tab = open_phone_after_shrug(phone => phone.press("space"))
  wait(3s)
  tab_to(tab, css("button[aria-label=Practice]"))
  tab.press(key)
  expect tab.is_visible("Rehearse with Object")
  sounds = sound_count()
  for number in steps_to_switch(tab, "..xxx.x.") {
    tab_to(tab, "Slap on step {number}")
    tab.press(key)
    expect tab.is_focused("Slap on step {number}")
  }

  expect shown(tab) == "..xxx.x." and label(tab) == "Try again"
  tab_to(tab, "Rehearse your own bar with Object")
  expect is_wholly_in_dialog(tab, "Rehearse your own bar with Object")
  tab.press(key)
  expect label(tab) == "Let's go" and sound_count() == sounds
  expect attend(tab).bar == steps_in("..xxx.x.")
  answer(tab, steps_in("xx...x.x"))
  expect coaching(tab) == "A pass. She heard “Object”, loud and clear."
}

test "each of the 256 patterns is either refused or rehearsed as it's shown, and 48 are rehearsed" {
  set_time_limit(240s)
  tab = open_with(`{"delay":0,"pace":"gallop"}`)
  var rehearsed = 0
  tab.click("Practice")
  for count in 0..256 {
    bits = count ^ (count >> 1)  // In this order, each is one press from the last.
    steps = List.filled_by(8, step => if (bits >> step) % 2 == 1 { "x" } else { "." }).join("")
    for number in steps_to_switch(tab, steps) { tab.click("Slap on step {number}") }
    tab.click("Rehearse your own bar with Agree")
    if tab.count(css(".refusal")) == 0 {
      rehearsed += 1
      heard = attend(tab, 250ms)
      expect heard.bar == steps_in(steps) and heard.clucks == heard.bar
      tab.click("Practice")
    }

    expect shown(tab) == steps
  }

  expect rehearsed == 48
}

test "a try's verdict has its own sound, she shrugs only at the horn, and there's no patter" {
  set_time_limit(120s)
  tab = open_checked()
  rehearse(tab, "x.x.xx..", "Agree")
  for (played, opening, sound) in [
    ("x.x.xx..", "A pass. She heard “Agree”", Sound.chime),
    ("x.x.x...", "A pass. She heard “Agree”", Sound.chime),
    ("x.x.....", "A miss. She heard “Agree”", Sound.slide_whistle),
    (".x.x..xx", "A miss. She heard “Object”", Sound.slide_whistle),
    ("........", "A miss. She shrugs", Sound.puzzled_horn),
  ] {
    earlier = sound_count()
    _ = listen(tab)
    answer(tab, steps_in(played))
    wait(2s)  // In a story, her patter would be over by now.
    expect coaching(tab).starts_with(opening) and result_sounds(earlier) == [sound]
    expect is_shrugging(tab) == (sound == :puzzled_horn)
    expect times_of(her_slaps, since: earlier).size == 4
  }
}
