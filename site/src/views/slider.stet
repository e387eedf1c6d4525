// The delay's slider. A browser moves it as soon as a finger lands, even one that has come to
// scroll, so what a finger chooses is saved only when it lifts, and only if it wasn't swiping.
import browser
import ../play
import ../rules/delay { Delay, least_delay, most_delay }
import ../saved/profile
import ../wording { describe_delay }

// In pixels, a tap may wobble this much, and a stroke's direction is settled once it's this long.
const tap_wobble = 10.0
const telling_length = 30.0

type Gesture = tap | drag | swipe

data Stroke {
  start: (F64, F64),
  gesture: Gesture = :tap,
  is_settled: Bool = false,
  chosen: Delay? = none,
}

fn Stroke.reach(edit self, point: (F64, F64)) {
  (across, down) = ((point.0 - @start.0).abs(), (point.1 - @start.1).abs())
  if @is_settled or max(across, down) <= tap_wobble { return }
  @gesture = if across > down { :drag } else { :swipe }
  @is_settled = max(across, down) >= telling_length
}

// Pointer events won't do, since they stop when the browser begins to scroll.
fn finger_in(event: BasicEvent) -> (F64, F64)? {
  touch = try browser.event_of(event.handle)?.as<TouchEvent>()?.changed_touches.first()
  (touch.client_x, touch.client_y)
}

pub view DelayField() {
  var stroke: Stroke? = none
  live dragged_to = if @stroke is some(stroke) and stroke.gesture == :drag {
    stroke.chosen
  } else {
    none
  }

  live delay = if @dragged_to is none { profile.current.delay } else { @dragged_to }

  fn follow(event: BasicEvent) {
    if finger_in(event) is some(point) and edit @stroke is some(stroke) { stroke.reach(point) }
  }

  fn choose(chosen: Delay) {
    if edit @stroke is some(stroke) {
      stroke.chosen = chosen
    } else {
      play.set_delay_by_hand(chosen)
    }
  }

  fn give_up() {
    if edit @stroke is some(stroke) {
      stroke.gesture = :swipe
      stroke.is_settled = true
    }
  }

  fn lift() {
    ended = @stroke.take() else return
    if ended.gesture != :swipe and ended.chosen is some(chosen) { play.set_delay_by_hand(chosen) }
  }

  <label>
    <span class="delay">
      "Device delay: {@delay.map(known => describe_delay(known)) else "not measured yet"}"
      if profile.current.is_delay_by_eye { ", by eye" }
    </span>
    <input
      type="range"
      aria-label="Device delay"
      min={least_delay}
      max={most_delay}
      value={Int(@delay else 0)}
      on.input={choose(Delay.of(value) else panic("the slider stops at each end"))}
      on.touchstart={
        // A second finger makes it a pinch.
        if @stroke is none {
          @stroke = finger_in(event).map(start => Stroke { start })
        } else {
          give_up()
        }
      }
      on.touchmove={follow(event)}
      on.pointercancel={give_up()}
      on.touchcancel={@stroke = none}
      on.touchend={
        follow(event)
        lift()
      }
    />
    <small>
      "This is taken off every tap. Run a sound check if you change speakers or headphones."
    </small>
  </label>
}
