// What's kept of a story between visits. That's only the bars and what was played to each, and the
// rest is worked out by hearing them again, so no count or line can disagree with the transcript.
import json { Json }
import ../stories/stories { Story }
import ./bar { Bar, bars_per_level, choose_bar }
import ./conversation { Conversation }
import ./pattern { Pattern }

pub data KeptTurn { bar: Bar, played: Pattern }
pub KeptTurn is Json

pub data KeptStory { story: Story, turns: List<KeptTurn> }
pub KeptStory is Json

pub fn keep(talk: Conversation) -> KeptStory {
  KeptStory {
    story: talk.story,
    turns: talk.exchanges.map(exchange => KeptTurn { bar: exchange.bar, played: exchange.played }),
  }
}

// This is none for a story that couldn't have been played.
pub fn retell(kept: KeptStory) -> Conversation? {
  var talk = Conversation(kept.story)
  for turn in kept.turns {
    if not could_come_next(talk, turn.bar) { return none }
    talk.hear(turn.bar, turn.played)
  }

  talk
}

fn could_come_next(talk: Conversation, bar: Bar) -> Bool {
  if talk.is_over() { return false }
  if talk.shrugged_bar() is some(repeated) { return bar == repeated }
  for luck in 0..bars_per_level {
    if bar == choose_bar(talk.remark().wants, talk.answered, luck) { return true }
  }

  false
}
