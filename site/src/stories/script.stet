// The shape of a story. The reply that Mabel gestures for leads to her next remark on the same
// topic. Either of the others leads to the first remark of the next topic, so her retort to it has
// to bring that topic up.
import ../rules/bar { Reply }

pub const replies_per_story = 5

// How many times the topic has changed.
pub type Drift = Int where 0 <= it <= replies_per_story

pub data Lines { yours: Text, retort: Text }

pub data Remark { says: Text, wants: Reply, agree: Lines, object: Lines, ask: Lines }

// A conversation that runs out on this topic gets its ending.
pub data Topic { name: Text, emoji: Text, remarks: List<Remark>, ending: Text }

pub fn lines(yours: Str, retort: Str) -> Lines { Lines { yours, retort } }

pub fn Remark.lines_for(self, reply: Reply) -> Lines {
  match reply {
    :agree => @agree
    :object => @object
    :ask => @ask
  }
}
