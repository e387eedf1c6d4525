// What's kept of a story between visits. That's only the bars and what was played to each, and the
// rest is worked out by hearing them again, so no count or line can disagree with the transcript.
import json { Json }
import ../stories/stories { Story }
import ./bar { Bar, Luck, bars_per_level, choose_bar }
import ./conversation { Conversation }
import ./pattern { Pattern }

pub data KeptTurn { bar: Bar, played: Pattern }
pub KeptTurn is Json

pub data KeptStory { story: Story, turns: List<KeptTurn> }
pub KeptStory is Json

pub fn keep(talk: Conversation) -> KeptStory {
  KeptStory {
    story: talk.story,
    turns: talk.exchanges.map(exchange => KeptTurn { bar: exchange.bar, played: exchange.played }),
  }
}

// Where these turns lead, if each could have come after those before it. A Game claims that its own
// turns lead to its own conversation, which ties what's reopened to what was played.
pub spec fn told(story: Story, turns: [KeptTurn]) -> Conversation? {
  last = turns.last() else return Conversation(story)
  retell_turn(try told(story, turns[..turns.size - 1]), last)
}

// This is none for a story that couldn't have been played.
pub fn retell(kept: KeptStory) -> Conversation? {
  claim result == told(kept.story, kept.turns)
  claim if result is some(talk) { keep(talk) == kept }

  var talk = Conversation(kept.story)
  for done, turn in kept.turns {
    invariant told(kept.story, kept.turns[..done]) == talk
    invariant talk.story == kept.story and keep(talk).turns == kept.turns[..done]

    talk = try retell_turn(talk, turn)
  }

  talk
}

fn retell_turn(take talk: Conversation, turn: KeptTurn) -> Conversation? {
  if not could_come_next(talk, turn.bar) { return none }
  talk.hear(turn.bar, turn.played)
  talk
}

pub fn could_come_next(talk: Conversation, bar: Bar) -> Bool {
  claim result
    == (not talk.is_over() and match talk.shrugged_bar() {
      some(repeated) => bar == repeated
      none => any luck: Luck { bar == choose_bar(talk.remark().wants, talk.answered, luck) }
    })

  if talk.is_over() { return false }
  if talk.shrugged_bar() is some(repeated) { return bar == repeated }
  for luck in 0..bars_per_level {
    if bar == choose_bar(talk.remark().wants, talk.answered, luck) { return true }
  }

  false
}
