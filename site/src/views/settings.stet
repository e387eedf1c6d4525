import widgets/dialog
import ../play
import ../rules/pace { Pace }
import ../saved/profile { Hints }
import ./slider { DelayField }

pub view Settings(on.close) {
  <dialog.Dialog aria-label="Settings" on.close={on.close()}>
    <h2>"Settings"</h2>
    <label>
      "Pace"
      <select value={profile.current.pace} on.change={profile.set_pace(value)}>
        for pace in Pace.all { <option value={pace.name}>{pace.label}</option> }
      </select>
    </label>
    <label>
      "Hints"
      <select value={profile.current.hints} on.change={profile.set_hints(value)}>
        for hints in Hints.all { <option value={hints.name}>{hints.label}</option> }
      </select>
    </label>
    <label>
      <input
        type="checkbox"
        role="switch"
        checked={profile.current.has_sound}
        on.change={profile.set_sound(checked)}
      />
      "Sound"
    </label>
    <DelayField/>
    <footer>
      <button
        on.click={
          play.start_check(event.time_stamp)
          on.close()
        }
      >
        "Run a sound check"
      </button>
      <button class="primary" on.click={on.close()}>"Back to the yard"</button>
    </footer>
  </dialog.Dialog>
}
