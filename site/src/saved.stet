// What the browser remembers between visits.
import json { Json }
import storage
import ./rules/delay { Delay }

pub data Profile { delay: Delay? = none }
Profile is Json

live slot = storage.slot("profile", Profile {})
pub live profile = @slot.value

pub fn set_delay(delay: Delay) { @slot.change(it => it.delay = delay) }
