// The one button. It acts as it goes down, since a click comes too late to keep a rhythm with.
import ../play
import ../saved/profile
import ../sound/soundtrack
import ../wording

pub fn is_slap_key(event: KeyEvent) -> Bool {
  event.key is " " | "Enter" and not (event.ctrl or event.alt or event.meta)
}

pub fn press_by_key(event: KeyEvent) {
  if not event.target_is_self or not is_slap_key(event) { return }
  event.prevent_default()
  if not event.repeat { play.press(event.time_stamp) }
}

pub view SlapButton() {
  live is_your_bar = match play.current.phase {
    :playing(turn) => turn.part(play.now) is :yours(_) | :judging
    :checking(_) => true
    else => false
  }

  <button
    id="slap"
    class="plain slap"
    class.hot={@is_your_bar}
    class.idle={not @is_your_bar and (play.is_resting or play.current.phase is :playing(_))}
    on.pointerdown={
      if event.button == 0 {
        play.press(event.time_stamp, is_finger: event.touch or event.pen)
      }
    }
    on.pointerup={soundtrack.lift()}
    on.pointercancel={soundtrack.lift()}
    on.keydown={press_by_key(event)}
    on.keyup={if is_slap_key(event) { event.prevent_default() }}
    on.click={
      // A screen reader or a switch may send a click that no pointer or key led up to.
      if event.click_count == 0 { play.press(event.time_stamp) }
    }
  >
    <strong>{wording.button_label(play.current, play.now, profile.current.delay)}</strong>
    <small aria-hidden="true">"or press Space"</small>
  </button>
}
