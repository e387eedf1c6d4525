// Where a conversation has got to, and how each reply moves it.
import ../stories/script { Lines, Remark, Topic, lines, replies_per_story }
import ../stories/stories { Story }
import ./bar { Bar }
import ./pattern { Pattern, silence }
import ./reading { Reading, read_reply }

pub data Exchange { remark: Remark, bar: Bar, played: Pattern }

pub fn Exchange.reading(self) -> Reading { read_reply(@bar, @played) }

pub fn Exchange.is_flawless(self) -> Bool {
  @reading() is :understood(reply) and @played == reply.to(@bar)
}

const mumbles = [
  lines("My hovercraft is Tuesday.", "Sorry, the tractor ate that one."),
  lines("Kindly butter the vicar.", "I'll assume that was the wind."),
  lines("Eleven, but with gravy.", "Is there a wasp in your boot?"),
  lines("I am mostly turnip.", "I think your sock has slipped down."),
  lines("Trousers! Trousers for the king!", "Was that a reply, or a cramp?"),
]

const dithers = [
  lines("Well, yes and no, and also why.", "That's two answers at once. Pick one."),
  lines("Definitely perhaps?", "Your left boot disagrees with your right."),
  lines("I firmly wonder.", "I could take that either way, so I won't."),
]

pub fn Exchange.subtitles(self) -> Lines {
  // The lines go by the reply that was played, whichever one she wanted.
  claim match read_reply(@bar, @played) {
    :understood(:agree) => result == @remark.agree
    :understood(:object) => result == @remark.object
    :understood(:ask) => result == @remark.ask
    :tie => dithers.has(result)
    :distant => if @played == silence { result.yours == "…" } else { mumbles.has(result) }
  }

  match @reading() {
    :understood(reply) => @remark.lines_for(reply)
    :tie => dithers[Int(@played.bits) % dithers.size]
    :distant if @played == silence => lines("…", "Take your time. I'll say it again.")
    :distant => mumbles[Int(@played.bits) % mumbles.size]
  }
}

// `drift` counts the changes of topic, and `line` the remarks that have been answered on this one.
pub type Conversation {
  pub readonly story: Story,
  pub readonly drift: Int = 0,
  pub readonly line: Int = 0,
  pub readonly answered: Int = 0,
  pub readonly exchanges: List<Exchange> = [],
}
  claim 0 <= @drift and 0 <= @line and @drift + @line <= @answered <= replies_per_story

pub fn Conversation.new(story: Story) -> Conversation { Conversation { story } }

pub fn Conversation.is_over(self) -> Bool { @answered == replies_per_story }

pub fn Conversation.is_half_told(self) -> Bool {
  claim result == (@answered is 1..=4)

  @answered > 0 and not @is_over()
}

pub fn Conversation.shrugs(self) -> Int { @exchanges.size - @answered }

// Mabel's last bar, if she shrugged at the reply to it.
pub fn Conversation.shrugged_bar(self) -> Bar? {
  last = try @exchanges.last()
  if last.reading() is :understood(_) { none } else { last.bar }
}

pub fn Conversation.topic(self) -> Topic { @story.topic(@drift) }

pub fn Conversation.remark(self) -> Remark {
  require not @is_over()
  claim never panics

  @topic().remarks[@line]
}

// Whether this is where a conversation gets to when Mabel hears one more pattern.
pub spec fn Conversation.follows(self, earlier: Conversation, bar: Bar, played: Pattern) -> Bool {
  require not earlier.is_over()

  Conversation { story, drift, line, answered, exchanges } = earlier
  remark = story.topic(drift).remarks[line]
  @story == story
    and @exchanges == exchanges + [Exchange { remark, bar, played }]
    and (@answered, @drift, @line) == match read_reply(bar, played) {
      :understood(reply) if reply == remark.wants => (answered + 1, drift, line + 1)
      :understood(_) => (answered + 1, drift + 1, 0)
      :tie | :distant => (answered, drift, line)
    }
}

pub fn Conversation.hear(edit self, bar: Bar, played: Pattern) {
  require not @is_over()
  claim @follows(old self, bar, played)

  remark = @remark()
  @exchanges.push(Exchange { remark, bar, played })
  :understood(reply) = read_reply(bar, played) else return
  @answered += 1
  if reply == remark.wants {
    @line += 1
  } else {
    @drift += 1
    @line = 0
  }
}
