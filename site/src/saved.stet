// What the browser remembers between visits.
import json { Json }
import storage
import ./rules/bar { Reply, level_count }
import ./rules/conversation { Conversation }
import ./rules/delay { Delay }
import ./rules/keeping { KeptStory, keep }
import ./rules/lesson { Lesson }
import ./rules/pace { Pace }
import ./rules/rosette { Rosette }
import ./stories/stories { Story }

pub table Hints | label: Str {
  replies       | "Mabel's bar and all three replies"
  her_bar       | "Only Mabel's bar"
  by_ear        | "None: play by ear"
}

Hints is Json

pub data Ending { story: Story, drift: Int }
Ending is Json

pub data Profile {
  delay: Delay? = none,

  // A delay that was set with no sound playing is in the screen or the button, and not the speaker.
  is_delay_by_eye: Bool = false,
  pace: Pace = :trot,
  hints: Hints = :replies,
  has_sound: Bool = true,
  endings: List<Ending> = [],
}

Profile is Json

live slot = storage.slot("profile", Profile {})
pub live profile = @slot.value

pub fn set_delay(delay: Delay, is_by_eye: Bool) {
  @slot.change(it => {
    it.delay = delay
    it.is_delay_by_eye = is_by_eye
  })
}

pub fn set_pace(pace: Pace) { @slot.change(it => it.pace = pace) }
pub fn set_hints(hints: Hints) { @slot.change(it => it.hints = hints) }
pub fn set_sound(has_sound: Bool) { @slot.change(it => it.has_sound = has_sound) }

pub fn has_ending(story: Story, drift: Int) -> Bool {
  @profile.endings.has(Ending { story, drift })
}

pub fn add_ending(story: Story, drift: Int) {
  ending = Ending { story, drift }
  @slot.change(it => if not it.endings.has(ending) { it.endings.push(ending) })
}

// The story has a slot of its own, so that damage to it can't cost a setting or an ending. On a
// phone, the usual notice of a failed save would cover the button after every verdict.
live story_slot =
  storage.slot("story", KeptStory { story: :ladder, turns: [] }, shows_notice: false)

pub live kept_story = @story_slot.value
pub live is_story_unsaved = @story_slot.has_failed

pub fn keep_story(talk: Conversation) { @story_slot.set(keep(talk)) }

// Each lesson has a key for each pace, which is only ever set. A slot for them all would have to be
// read and written back, and so two tabs at once, or one damaged byte, could lose some.
fn rosette_key(rosette: Rosette) -> Text {
  "rosette/{rosette.lesson.reply.name}/{rosette.lesson.level + 1}/{rosette.pace.name}"
}

pub var rosettes = stored_rosettes()
var unsaved_rosettes: List<Rosette> = []
pub live is_rosette_unsaved = not @unsaved_rosettes.is_empty()

live other_tabs =
  storage.watch("rosette/", on.outside_change: @rosettes = stored_rosettes() + @unsaved_rosettes)

fn stored_rosettes() -> List<Rosette> {
  var earned = List<Rosette>()
  for reply in Reply.all {
    for level in 0..level_count {
      for pace in Pace.all {
        rosette = Rosette { lesson: Lesson { reply, level }, pace }
        if Storage.get(:local, rosette_key(rosette)) is not none { earned.push(rosette) }
      }
    }
  }

  earned
}

pub fn add_rosette(rosette: Rosette) {
  @rosettes.push(rosette)
  if not store_rosette(rosette) { @unsaved_rosettes.push(rosette) }
}

fn store_rosette(rosette: Rosette) -> Bool { Storage.set(:local, rosette_key(rosette), "earned") }

task retry_rosettes {
  run while @is_rosette_unsaved

  loop {
    await sleep(5s)
    @unsaved_rosettes.retain(rosette => not store_rosette(rosette))
  }
}
