// The settings. They share one slot, in which a change leaves what other tabs have saved alone.
import json { Json }
import storage
import ../rules/delay { Delay }
import ../rules/pace { Pace }
import ../stories/stories { Story }

pub table Hints | label: Str {
  replies       | "Mabel's bar and all three replies"
  her_bar       | "Only Mabel's bar"
  by_ear        | "None: play by ear"
}

Hints is Json

// Earlier versions kept the endings with the settings. Those stay there, and none is added.
pub data OldEnding { story: Story, drift: Int }
OldEnding is Json

pub data Profile {
  delay: Delay? = none,

  // A delay that was set with no sound playing is in the screen or the button, and not the speaker.
  is_delay_by_eye: Bool = false,
  pace: Pace = :trot,
  hints: Hints = :replies,
  has_sound: Bool = true,
  old_endings: List<OldEnding> = [],
}

Profile is Json { old_endings as "endings" }

// The usual notice of a failed save would cover a phone's button, so the page draws its own.
live profile_slot = storage.slot("profile", Profile {}, shows_notice: false)

pub live current = @profile_slot.value
pub live has_failed = @profile_slot.has_failed

pub fn set_delay(delay: Delay, is_by_eye: Bool) {
  @profile_slot.change(it => {
    it.delay = delay
    it.is_delay_by_eye = is_by_eye
  })
}

pub fn set_pace(pace: Pace) { @profile_slot.change(it => it.pace = pace) }
pub fn set_hints(hints: Hints) { @profile_slot.change(it => it.hints = hints) }
pub fn set_sound(has_sound: Bool) { @profile_slot.change(it => it.has_sound = has_sound) }

// The slot still holds what it couldn't save, so a change that changes nothing saves that. It goes
// on failing if it would undo what another tab has saved since.
pub fn save_again() {
  if @has_failed {
    @profile_slot.change(_ => {})
  }
}
