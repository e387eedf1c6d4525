// The endings and the rosettes. Each has a key of its own, which is only ever set. A slot for them
// all would have to be read and written back, and so two tabs at once, a late save or one damaged
// byte could lose some.
import storage
import ../rules/bar { Reply, level_count }
import ../rules/lesson { Lesson }
import ../rules/pace { Pace }
import ../rules/rosette { Rosette }
import ../stories/script { replies_per_story }
import ../stories/stories { Story }
import ./profile

pub data FoundEnding { story: Story, drift: Int }

type Prize = ending(FoundEnding) | rosette(Rosette)

fn Prize.storage_key(self) -> Text {
  match self {
    :ending(FoundEnding { story, drift }) => "ending/{story.name}/{drift}"
    :rosette(Rosette { lesson, pace }) =>
      "rosette/{lesson.reply.name}/{lesson.level + 1}/{pace.name}"
  }
}

var prizes = stored_prizes()
var unsaved_prizes: List<Prize> = []

// These are only ever read, from where earlier versions kept them.
live old_endings =
  profile.current.old_endings.map(found => FoundEnding { story: found.story, drift: found.drift })

pub live endings = Set.of(
  @old_endings + @prizes.filter_map(prize => if prize is :ending(ending) { ending } else { none })
)

pub live rosettes =
  @prizes.filter_map(prize => if prize is :rosette(rosette) { rosette } else { none })

pub live has_unsaved_ending = @unsaved_prizes.any(prize => prize is :ending(_))
pub live has_unsaved_rosette = @unsaved_prizes.any(prize => prize is :rosette(_))

live other_tabs = storage.watch("", on.outside_change: @prizes = stored_prizes() + @unsaved_prizes)

fn stored_prizes() -> List<Prize> {
  var possible = List<Prize>()
  for story in Story.all {
    for drift in 0..=replies_per_story { possible.push(:ending(FoundEnding { story, drift })) }
  }

  for reply in Reply.all {
    for level in 0..level_count {
      for pace in Pace.all {
        possible.push(:rosette(Rosette { lesson: Lesson { reply, level }, pace }))
      }
    }
  }

  possible.filter(prize => Storage.get(:local, prize.storage_key()) is not none)
}

pub fn has_ending(story: Story, drift: Int) -> Bool { @endings.has(FoundEnding { story, drift }) }

pub fn add_ending(story: Story, drift: Int) {
  if not has_ending(story, drift) { add_prize(:ending(FoundEnding { story, drift })) }
}

pub fn add_rosette(rosette: Rosette) { add_prize(:rosette(rosette)) }

fn add_prize(prize: Prize) {
  @prizes.push(prize)
  if not store_prize(prize) { @unsaved_prizes.push(prize) }
}

pub fn save_again() { @unsaved_prizes.retain(prize => not store_prize(prize)) }

fn store_prize(prize: Prize) -> Bool { Storage.set(:local, prize.storage_key(), "earned") }
