// The one story that's kept, which each save replaces. It has a slot of its own, so that damage to
// it can't cost a setting or an ending.
import storage
import ../rules/conversation { Conversation }
import ../rules/keeping { KeptStory, keep }

live story_slot =
  storage.slot("story", KeptStory { story: :ladder, turns: [] }, shows_notice: false)

pub live current = @story_slot.value
pub live has_failed = @story_slot.has_failed

pub fn save(talk: Conversation) { @story_slot.set(keep(talk)) }
