// What the browser remembers between visits.
import json { Json }
import storage
import ./rules/bar { Reply, level_count }
import ./rules/conversation { Conversation }
import ./rules/delay { Delay }
import ./rules/keeping { KeptStory, keep }
import ./rules/lesson { Lesson }
import ./rules/pace { Pace }
import ./rules/rosette { Rosette }
import ./stories/script { replies_per_story }
import ./stories/stories { Story }

pub table Hints | label: Str {
  replies       | "Mabel's bar and all three replies"
  her_bar       | "Only Mabel's bar"
  by_ear        | "None: play by ear"
}

Hints is Json

pub data Ending { story: Story, drift: Int }
Ending is Json

pub data Profile {
  delay: Delay? = none,

  // A delay that was set with no sound playing is in the screen or the button, and not the speaker.
  is_delay_by_eye: Bool = false,
  pace: Pace = :trot,
  hints: Hints = :replies,
  has_sound: Bool = true,

  // These are from earlier versions. An ending now has a key of its own.
  endings: List<Ending> = [],
}

Profile is Json

// The usual notice of a failed save would cover a phone's button, so the page draws its own.
live slot = storage.slot("profile", Profile {}, shows_notice: false)
pub live profile = @slot.value

pub fn set_delay(delay: Delay, is_by_eye: Bool) {
  @slot.change(it => {
    it.delay = delay
    it.is_delay_by_eye = is_by_eye
  })
}

pub fn set_pace(pace: Pace) { @slot.change(it => it.pace = pace) }
pub fn set_hints(hints: Hints) { @slot.change(it => it.hints = hints) }
pub fn set_sound(has_sound: Bool) { @slot.change(it => it.has_sound = has_sound) }

// The story has a slot of its own, so that damage to it can't cost a setting or an ending.
live story_slot =
  storage.slot("story", KeptStory { story: :ladder, turns: [] }, shows_notice: false)

pub live kept_story = @story_slot.value

pub fn keep_story(talk: Conversation) { @story_slot.set(keep(talk)) }

// Each of these has a key of its own, which is only ever set. A slot for them all would have to be
// read and written back, and so two tabs at once, a late save or one damaged byte could lose some.
type Prize = ending(Ending) | rosette(Rosette)

fn Prize.storage_key(self) -> Text {
  match self {
    :ending(Ending { story, drift }) => "ending/{story.name}/{drift}"
    :rosette(Rosette { lesson, pace }) =>
      "rosette/{lesson.reply.name}/{lesson.level + 1}/{pace.name}"
  }
}

var prizes = stored_prizes()
var unsaved_prizes: List<Prize> = []

pub live endings = Set.of(
  @profile.endings
    + @prizes.filter_map(prize => if prize is :ending(ending) { ending } else { none })
)

pub live rosettes =
  @prizes.filter_map(prize => if prize is :rosette(rosette) { rosette } else { none })

live other_tabs = storage.watch("", on.outside_change: @prizes = stored_prizes() + @unsaved_prizes)

fn stored_prizes() -> List<Prize> {
  var possible = List<Prize>()
  for story in Story.all {
    for drift in 0..=replies_per_story { possible.push(:ending(Ending { story, drift })) }
  }

  for reply in Reply.all {
    for level in 0..level_count {
      for pace in Pace.all {
        possible.push(:rosette(Rosette { lesson: Lesson { reply, level }, pace }))
      }
    }
  }

  possible.filter(prize => Storage.get(:local, prize.storage_key()) is not none)
}

pub fn has_ending(story: Story, drift: Int) -> Bool { @endings.has(Ending { story, drift }) }

pub fn add_ending(story: Story, drift: Int) {
  if not has_ending(story, drift) { add_prize(:ending(Ending { story, drift })) }
}

pub fn add_rosette(rosette: Rosette) { add_prize(:rosette(rosette)) }

fn add_prize(prize: Prize) {
  @prizes.push(prize)
  if not store_prize(prize) { @unsaved_prizes.push(prize) }
}

fn store_prize(prize: Prize) -> Bool { Storage.set(:local, prize.storage_key(), "earned") }

// What a reload would lose, in the player's words.
pub live unsaved: List<Text> = [
  (@unsaved_prizes.any(prize => prize is :ending(_)), "an ending"),
  (@unsaved_prizes.any(prize => prize is :rosette(_)), "a rosette"),
  (@slot.has_failed, "a setting"),
  (@story_slot.has_failed, "the story"),
].filter_map(((has_failed, name)) => if has_failed { name } else { none })

// The story isn't tried again, since another tab may have kept a newer one.
task retry {
  run while @slot.has_failed or not @unsaved_prizes.is_empty()

  loop {
    await sleep(5s)
    @unsaved_prizes.retain(prize => not store_prize(prize))

    // This goes on failing if it would undo what another tab has saved since.
    if @slot.has_failed {
      @slot.change(_ => {})
    }
  }
}
