import widgets/dialog
import ../play
import ../rules/delay { Delay, least_delay, most_delay }
import ../rules/pace { Pace }
import ../saved { Hints }
import ../wording { describe_delay }

pub view Settings(on.close) {
  <dialog.Dialog aria-label="Settings" on.close={on.close()}>
    <h2>"Settings"</h2>
    <label>
      "Pace"
      <select value={saved.profile.pace} on.change={saved.set_pace(value)}>
        for pace in Pace.all { <option value={pace.name}>{pace.label}</option> }
      </select>
    </label>
    <label>
      "Hints"
      <select value={saved.profile.hints} on.change={saved.set_hints(value)}>
        for hints in Hints.all { <option value={hints.name}>{hints.label}</option> }
      </select>
    </label>
    <label>
      <input
        type="checkbox"
        role="switch"
        checked={saved.profile.has_sound}
        on.change={saved.set_sound(checked)}
      />
      "Sound"
    </label>
    <DelayField/>
    <footer>
      <button
        on.click={
          play.start_check(event.time_stamp)
          on.close()
        }
      >
        "Run a sound check"
      </button>
      <button class="primary" on.click={on.close()}>"Back to the yard"</button>
    </footer>
  </dialog.Dialog>
}

view DelayField() {
  live delay = saved.profile.delay

  <label>
    <span class="delay">
      "Device delay: {@delay.map(known => describe_delay(known)) else "not measured yet"}"
      if saved.profile.is_delay_by_eye { ", by eye" }
    </span>
    <input
      type="range"
      aria-label="Device delay"
      min={least_delay}
      max={most_delay}
      value={Int(@delay else 0)}
      on.input={play.set_delay_by_hand(Delay.of(value) else panic("the slider stops at each end"))}
    />
    <small>
      "This is taken off every tap. Run a sound check if you change speakers or headphones."
    </small>
  </label>
}
