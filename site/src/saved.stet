// What the browser remembers between visits.
import json { Json }
import storage
import ./rules/delay { Delay }
import ./stories/stories { Story }

pub data Ending { story: Story, drift: Int }
Ending is Json

pub data Profile { delay: Delay? = none, endings: List<Ending> = [] }
Profile is Json

live slot = storage.slot("profile", Profile {})
pub live profile = @slot.value

pub fn set_delay(delay: Delay) { @slot.change(it => it.delay = delay) }

pub fn has_ending(story: Story, drift: Int) -> Bool {
  @profile.endings.has(Ending { story, drift })
}

pub fn add_ending(story: Story, drift: Int) {
  ending = Ending { story, drift }
  @slot.change(it => if not it.endings.has(ending) { it.endings.push(ending) })
}
