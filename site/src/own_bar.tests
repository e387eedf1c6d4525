import test_tabs { BrowserTab, css, wait }
import ./learner {
  attend, attend_first_turn, choose, miss, pass, pass_times, rosettes, standing, steps_in,
}
import ./player {
  Listener, answer, coaching, label, open_checked, open_with, progress, tap_along, transcript,
}
import ./sound/speaker { Speaker }

with test_tabs, Speaker = Listener {}

// The steps as a screen reader is given them.
fn shown(tab: BrowserTab) -> Text {
  List
    .filled_by(8, step => match tab.attribute("Slap on step {step + 1}", "aria-pressed") {
      some("true") => "x"
      some("false") => "."
      else => "?"
    })
    .join("")
}

// The numbers of the steps to press, for them to show this.
fn steps_to_switch(tab: BrowserTab, wanted: Str) -> List<Int> {
  now = shown(tab)
  [1, 2, 3, 4, 5, 6, 7, 8].filter(number => now[number - 1] != wanted[number - 1])
}

fn rehearse(tab: BrowserTab, bar: Str, reply: Str) {
  tab.click("Practice")
  for number in steps_to_switch(tab, bar) { tab.click("Slap on step {number}") }
  tab.click("Rehearse your own bar with {reply}")
}

fn stored(tab: BrowserTab) -> List<(Text, Text?)> {
  tab.stored_keys(:local).map(key => (key, tab.stored(:local, key)))
}

test "Mabel slaps your own bar and the hen replies, pass after pass, and nothing is saved" {
  set_time_limit(120s)
  tab = open_with(`{"delay":40,"pace":"trot"}`)
  kept = stored(tab)
  tab.click("Practice")
  expect shown(tab) == "x.x.x..x"
  expect tab.texts(css(".switch")) == ["1", "2", "3", "4", "5", "6", "7", "8"]
  tab.click("Slap on step 6")
  tab.click("Slap on step 8")
  expect shown(tab) == "x.x.xx.."
  tab.click("Rehearse your own bar with Object")
  wait(5s)
  expect label(tab) == "Let's go" and standing(tab) == ["Object, rehearsal", "With the hen"]
  for _ in 0..6 {
    heard = attend(tab)
    expect heard.bar == [0, 2, 4, 5] and heard.clucks == [1, 3, 6, 7]
    wait(40ms)
    answer(tab, steps_in(".x.x..xx"))
    expect coaching(tab) == "A pass. She heard “Object”, loud and clear."
  }

  expect rosettes(tab).is_empty() and stored(tab) == kept
}

test "a try on your own bar is read and judged as usual" {
  set_time_limit(120s)
  tab = open_checked()
  rehearse(tab, ".xx.x.x.", "Ask why")
  for (played, verdict) in [
    (".x.x.xx.", "A pass. She heard “Ask why”, loud and clear."),
    (".x.x.x..", "A pass. She heard “Ask why”, with step 7 missing."),
    (".xx.x.x.", "A miss. She heard “Agree”, with steps 4 and 6 missing and steps 3 and 5 extra."),
    ("........", "A miss. She shrugs, with steps 2, 4, 6 and 7 missing."),
  ] {
    expect attend(tab).bar == steps_in(".xx.x.x.")
    answer(tab, steps_in(played))
    expect coaching(tab) == verdict
  }
}

test "your own bar leaves the shrugged one on offer, and waiting in the story" {
  set_time_limit(120s)
  tab = open_checked()
  attend_first_turn(tab, steps_in("x.x.x..x"))
  answer(tab, [])
  kept = stored(tab)
  rehearse(tab, "xxx..x..", "Agree")
  expect pass(tab).bar == steps_in("xxx..x..") and coaching(tab).starts_with("A pass.")
  tab.click("Practice")
  expect shown(tab) == "xxx..x.."
  expect tab.name_of(css(".rehearsal .steps")) == "Slaps on steps 1, 3, 5, 8"
  tab.click("Back to the yard")
  tab.click("Back to the story")
  expect progress(tab) == "The Borrowed Ladder · 0 of 5 replies" and transcript(tab).size == 1
  resumed = attend(tab)
  expect resumed.bar == steps_in("x.x.x..x") and resumed.clucks.is_empty() and stored(tab) == kept

  // The shrugged bar's buttons go by that bar, whatever the steps show.
  choose(tab, "Rehearse with Agree")
  tab.click("Practice")
  expect shown(tab) == "x.x.x..x"
}

test "a bar that was taken for the wrong reply can be rehearsed, until a reload" {
  set_time_limit(120s)
  tab = open_checked()
  attend_first_turn(tab, steps_in("x.x.xx.."))
  answer(tab, steps_in("..xx.x.x"))
  expect coaching(tab) == "She heard “Ask why”, loud and clear. She didn't expect that."
  said = transcript(tab)
  tab.click("Practice")
  expect not tab.is_visible("Rehearse with Agree") and shown(tab) == "x.x.xx.."
  tab.click("Rehearse your own bar with Agree")
  heard = attend(tab)
  expect heard.bar == steps_in("x.x.xx..") and heard.clucks == heard.bar
  tab.reload()
  expect progress(tab) == "The Borrowed Ladder · 1 of 5 replies" and transcript(tab) == said
  expect standing(tab).is_empty()
  tab.click("Practice")
  expect shown(tab) == "x.x.x..x"
}

test "in a lesson the steps show the bar that was passed, and switching them changes nothing" {
  set_time_limit(120s)
  tab = open_checked()
  choose(tab, "Object, level 3")
  pass_times(tab, 2)
  passed = pass(tab).bar
  dropped = attend(tab).bar
  tab.click("Practice")
  expect steps_in(shown(tab)) == passed and dropped != passed
  tab.click("Slap on step 1")
  tab.click("Slap on step 4")
  tab.press("escape")
  expect standing(tab) == ["Object, level 3 · run 1 of 3", "Stage 3: By ear"]
  again = attend(tab)
  expect again.bar == dropped and again.dots == 0 and again.clucks.is_empty()
  tab.click("Practice")
  expect steps_in(shown(tab)) == passed

  // Only choosing a reply takes the lesson's place.
  tab.click("Rehearse your own bar with Agree")
  expect standing(tab) == ["Agree, rehearsal", "With the hen"] and attend(tab).bar == passed
}

test "on a first visit a sound check comes first, and your own bar follows" {
  set_time_limit(120s)
  tab = open_with(`{}`)
  rehearse(tab, "x.xxx...", "Ask why")
  tab.press("space")
  expect label(tab) == "Tap along"
  tap_along(tab, 60ms)
  expect coaching(tab) == "Your taps arrive 60 ms late. That's now corrected."
  tab.click("Practice")
  expect shown(tab) == "x.xxx..."
  tab.click("Back to the yard")
  heard = attend(tab)
  expect heard.bar == steps_in("x.xxx...") and heard.clucks == [3, 4, 5, 7]
}

test "steps that can't be rehearsed stay as they are, a line says why, and practice goes on" {
  set_time_limit(120s)
  (steps, reason) = each(
    ("........", "Mabel needs exactly 4 slaps to be sure of your reply, and this bar has 0."),
    ("..xxxxxx", "Mabel needs exactly 4 slaps to be sure of your reply, and this bar has 6."),
    ("x..xx..x", "Ask why and Agree would sound the same. Try moving one slap."),
    ("x.x.x.x.", "Ask why and Object would sound the same. Try moving one slap."),
  )

  tab = open_checked()
  choose(tab, "Agree, level 1")
  missed = miss(tab).bar
  rehearse(tab, steps, "Object")
  expect shown(tab) == steps and tab.texts(css("dialog [role=alert]")) == [reason]
  tab.click("Slap on step 1")
  expect tab.count(css("dialog [role=alert]")) == 0
  tab.click("Slap on step 1")
  tab.click("Rehearse your own bar with Agree")
  expect tab.texts(css("dialog [role=alert]")) == [reason]
  tab.press("escape")
  expect standing(tab)[0] == "Agree, level 1 · run 0 of 3" and label(tab) == "Try again"
  tab.click("Practice")
  expect steps_in(shown(tab)) == missed and tab.count(css("dialog [role=alert]")) == 0
}
