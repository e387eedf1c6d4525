// What a finger does in Settings.
import test_tabs { BrowserTab, css, open_blank_tab, wait }
import ../player { Listener, answer, coaching, label, listen, saved_delay }
import ../sound/speaker { Speaker }

with test_tabs, Speaker = Listener {}

const slider = "Device delay"

fn open_settings(profile: Str, width: Int, height: Int) -> BrowserTab {
  tab = open_blank_tab()
  tab.add_touch_screen()
  tab.resize(width, height)
  tab.store(:local, "profile", profile)
  tab.visit("/")
  tab.set_frame_rate(10)
  tab.tap("Settings")
  tab
}

// Puts a finger on the middle of the target, and takes it through these offsets from there.
fn stroke(tab: BrowserTab, target: Str, offsets: [(F64, F64)]) {
  box = tab.bounding_box(target)
  (x, y) = (box.width / 2.0, box.height / 2.0)
  tab.finger_down(target, x, y)
  for (right, down) in offsets { tab.finger_move(target, x + right, y + down) }
  tab.finger_up()
}

fn shown_delay(tab: BrowserTab) -> Text {
  tab.texts(css(".delay")).join("").replace("Device delay: ", "")
}

test "a swipe up from the slider scrolls Settings, and the delay is still corrected" {
  set_time_limit(120s)
  (width, height, drift) = each((667, 375, 0.0), (844, 390, 0.0), (667, 375, 20.0))
  tab = open_settings(`{"delay":40}`, width, height)
  top = tab.bounding_box(slider).y
  stroke(tab, slider, [(drift, -150.0)])
  expect tab.bounding_box(slider).y < top - 50.0
  expect shown_delay(tab) == "40 ms late" and tab.value(slider) == "40"
  tab.tap("Back to the yard")
  bar = listen(tab)
  wait(40ms)
  answer(tab, bar)
  expect coaching(tab) == "She heard “Agree”, loud and clear."
  tab.reload()
  expect saved_delay(tab) == "40 ms late"
}

test "a swipe on a first visit doesn't take the place of the sound check" {
  tab = open_settings(`{}`, 667, 375)
  stroke(tab, slider, [(0.0, -150.0)])
  expect shown_delay(tab) == "not measured yet"
  tab.tap("Back to the yard")
  tab.tap(css("#slap"))
  expect label(tab) == "Tap along"
}

test "a swipe keeps a delay that was set by eye, and a drag or a key replaces it" {
  tab = open_settings(`{"delay":360,"is_delay_by_eye":true}`, 667, 375)
  stroke(tab, slider, [(0.0, -150.0)])
  expect shown_delay(tab) == "360 ms late, by eye"
  stroke(tab, slider, [(tab.bounding_box(slider).width / 2.0, 0.0)])
  expect shown_delay(tab) == "2500 ms late"
  tab.press_in(slider, "left")
  expect shown_delay(tab) == "2499 ms late"
  tab.reload()
  expect saved_delay(tab) == "2499 ms late"
}
