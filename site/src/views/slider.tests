// What a finger does in Settings.
import random
import test_tabs { BrowserTab, css, wait }
import ../listener { Listener }
import ../player {
  answer, check_from_settings, coaching, label, listen, open_touch_screen, saved_delay, shown_delay,
}
import ../sound/speaker { Speaker }

with test_tabs, Speaker = Listener {}

const slider = "Device delay"

fn open_settings(profile: Str, width: Int, height: Int) -> BrowserTab {
  tab = open_touch_screen(profile, width, height)
  tab.tap("Settings")
  tab
}

// Puts a finger down, `across` percent along the target, and takes it through these offsets.
fn stroke(tab: BrowserTab, target: Str, offsets: [(F64, F64)], across: Int = 50) {
  box = tab.bounding_box(target)
  (x, y) = (box.width * F64(across) / 100.0, box.height / 2.0)
  tab.finger_down(target, x, y)
  for (right, down) in offsets { tab.finger_move(target, x + right, y + down) }
  tab.finger_up()
}

// The middle is halfway from 150 ms early to 2,500 ms late, and a pixel is worth 11 ms.
fn delay_at_middle(tab: BrowserTab) -> Int {
  delay = tab.value(slider).to_int() else panic("a slider holds a number")
  expect (delay - 1175).abs() <= 11
  delay
}

test "a swipe up from the slider scrolls Settings, and the delay is still corrected" {
  set_time_limit(120s)
  (width, height, drift) = each((667, 375, 0.0), (844, 390, 0.0), (667, 375, 20.0))
  tab = open_settings(`{"delay":40}`, width, height)
  top = tab.bounding_box(slider).y
  stroke(tab, slider, [(drift, -150.0)])
  expect tab.bounding_box(slider).y < top - 50.0
  expect shown_delay(tab) == "40 ms late" and tab.value(slider) == "40"
  tab.tap("Back to the yard")
  bar = listen(tab)
  wait(40ms)
  answer(tab, bar)
  expect coaching(tab) == "She heard “Agree”, loud and clear."
  tab.reload()
  expect saved_delay(tab) == "40 ms late"
}

test "a swipe on a first visit doesn't take the place of the sound check" {
  tab = open_settings(`{}`, 667, 375)
  stroke(tab, slider, [(0.0, -150.0)])
  expect shown_delay(tab) == "not measured yet"
  tab.tap("Back to the yard")
  tab.tap(css("#slap"))
  expect label(tab) == "Tap along"
}

test "a swipe keeps a delay that was set by eye, and a drag or a key replaces it" {
  tab = open_settings(`{"delay":360,"is_delay_by_eye":true}`, 667, 375)
  stroke(tab, slider, [(0.0, -150.0)])
  expect shown_delay(tab) == "360 ms late, by eye"
  stroke(tab, slider, [(tab.bounding_box(slider).width / 2.0, 0.0)])
  expect shown_delay(tab) == "2500 ms late"
  tab.press_in(slider, "left")
  expect shown_delay(tab) == "2499 ms late"
  tab.reload()
  expect saved_delay(tab) == "2499 ms late"
}

// The swipes share a tab, since each new one takes seconds.
test "no swipe up or down changes a setting, wherever it starts" {
  set_time_limit(240s)
  profile = `{"delay":360,"is_delay_by_eye":true}`
  (width, height) = each((360, 640), (667, 375))
  tab = open_settings(profile, width, height)
  var rng = random.new(width)
  for swipe in 0..15 {
    control = ["Pace", "Hints", "Sound", slider, slider][swipe % 5]
    tab.focus(control)
    box = tab.bounding_box(control)
    y = box.y + box.height / 2.0

    // A finger stops at the edge of the screen. It may drift on its way, or before it sets off.
    length = F64(40 + rng.below(111))
    down = if swipe % 2 == 0 { -min(length, y) } else { min(length, F64(height) - 1.0 - y) }
    drift = F64(rng.below(41) - 20)
    path = [(drift * F64(rng.below(2)), 0.0), (drift, down)]
    stroke(tab, control, path, across: 5 + rng.below(91))
    expect tab.stored(:local, "profile") == profile
  }

  // The keys go on from the saved delay, and not from where the finger was.
  expect shown_delay(tab) == "360 ms late, by eye"
  tab.press_in(slider, "left")
  expect shown_delay(tab) == "359 ms late"
}

test "a tap, a drag and the mouse each set the delay that's under them, even after a swipe" {
  set_time_limit(120s)
  way = each("tap", "shaky tap", "drag", "drag that wanders off", "mouse")
  tab = open_settings(`{"delay":40}`, 360, 640)
  stroke(tab, slider, [(0.0, -150.0)], across: 80)
  box = tab.bounding_box(slider)
  quarter = box.width / 4.0
  match way {
    "tap" => stroke(tab, slider, [])
    "shaky tap" => stroke(tab, slider, [(2.0, 6.0)])
    "drag" => stroke(tab, slider, [(quarter, 5.0)], across: 25)
    "drag that wanders off" => stroke(tab, slider, [(quarter, 0.0), (quarter, 100.0)], across: 25)
    else => {
      tab.point_at(slider, quarter, box.height / 2.0)
      tab.pointer_down()
      tab.point_at(slider, 2.0 * quarter, -100.0)
      tab.pointer_up()
    }
  }

  delay = delay_at_middle(tab)
  tab.reload()
  expect saved_delay(tab) == "{delay} ms late"
}

test "only a drag that lifts ends the request for another check, and not a swipe or two fingers" {
  set_time_limit(120s)
  tab = open_touch_screen(`{"delay":40}`, 360, 640)
  check_from_settings(tab, 900ms)
  expect label(tab) == "Check again"
  kept = tab.stored(:local, "profile")
  tab.tap("Settings")
  stroke(tab, slider, [(0.0, -150.0)])
  expect shown_delay(tab) == "40 ms late" and label(tab) == "Check again"

  box = tab.bounding_box(slider)
  (quarter, y) = (box.width / 4.0, box.height / 2.0)
  tab.finger_down(slider, quarter, y, finger: 1)
  tab.finger_down(slider, 3.0 * quarter, y, finger: 2)
  for finger in [1, 2] { tab.finger_up(finger: finger) }
  expect shown_delay(tab) == "40 ms late" and label(tab) == "Check again"

  tab.finger_down(slider, quarter, y)
  tab.finger_move(slider, 2.0 * quarter, y)
  delay = delay_at_middle(tab)
  expect shown_delay(tab) == "{delay} ms late" and tab.stored(:local, "profile") == kept
  tab.finger_up()
  expect label(tab) == "Say hello"
  tab.reload()
  expect saved_delay(tab) == "{delay} ms late"
}
