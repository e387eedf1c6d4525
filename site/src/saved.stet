// What the browser remembers between visits.
import json { Json }
import storage
import ./rules/conversation { Conversation }
import ./rules/delay { Delay }
import ./rules/keeping { KeptStory, keep }
import ./stories/stories { Story }

// The length of a step is in milliseconds.
pub table Pace | label: Str | step_length: Int {
  amble        | "Amble"    | 460
  trot         | "Trot"     | 360
  gallop       | "Gallop"   | 250
}

Pace is Json

pub table Hints | label: Str {
  replies       | "Mabel's bar and all three replies"
  her_bar       | "Only Mabel's bar"
  by_ear        | "None: play by ear"
}

Hints is Json

pub data Ending { story: Story, drift: Int }
Ending is Json

pub data Profile {
  delay: Delay? = none,

  // A delay that was set with no sound playing is in the screen or the button, and not the speaker.
  is_delay_by_eye: Bool = false,
  pace: Pace = :trot,
  hints: Hints = :replies,
  has_sound: Bool = true,
  endings: List<Ending> = [],
}

Profile is Json

live slot = storage.slot("profile", Profile {})
pub live profile = @slot.value

pub fn set_delay(delay: Delay, is_by_eye: Bool) {
  @slot.change(it => {
    it.delay = delay
    it.is_delay_by_eye = is_by_eye
  })
}

pub fn set_pace(pace: Pace) { @slot.change(it => it.pace = pace) }
pub fn set_hints(hints: Hints) { @slot.change(it => it.hints = hints) }
pub fn set_sound(has_sound: Bool) { @slot.change(it => it.has_sound = has_sound) }

pub fn has_ending(story: Story, drift: Int) -> Bool {
  @profile.endings.has(Ending { story, drift })
}

pub fn add_ending(story: Story, drift: Int) {
  ending = Ending { story, drift }
  @slot.change(it => if not it.endings.has(ending) { it.endings.push(ending) })
}

// The story has a slot of its own, so that damage to it can't cost a setting or an ending. On a
// phone, the usual notice of a failed save would cover the button after every verdict.
live story_slot =
  storage.slot("story", KeptStory { story: :ladder, turns: [] }, shows_notice: false)

pub live kept_story = @story_slot.value
pub live is_story_unsaved = @story_slot.has_failed

pub fn keep_story(talk: Conversation) { @story_slot.set(keep(talk)) }
