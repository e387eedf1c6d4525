// What's being practiced, while the story waits.
import ./bar { Bar, Luck, Reply }
import ./lesson { Progress }
import ./rosette { Rosette, rosette_for }
import ./turn { Stage, Turn }

pub type Practice = lesson(Progress) | rehearsal(Bar, Reply)

pub fn Practice.reply(self) -> Reply {
  match self {
    :lesson(progress) => progress.lesson.reply
    :rehearsal(_, reply) => reply
  }
}

// The help that the next try will have.
pub fn Practice.help(self) -> Stage {
  match self {
    :lesson(progress) => progress.help()
    :rehearsal(_, _) => :with_hen
  }
}

pub fn Practice.is_finished(self) -> Bool { self is :lesson(progress) and progress.is_finished() }

pub fn Practice.rosette(self) -> Rosette? {
  claim match self {
    :lesson(progress) => result == rosette_for(progress)
    :rehearsal(_, _) => result is none
  }

  if self is :lesson(progress) { rosette_for(progress) } else { none }
}

// What a press goes on with. After the last level, that's none.
pub fn Practice.onward(self) -> Practice? {
  claim result
    == if self is :lesson(progress) and progress.run.size == 3 {
      progress.lesson.next().map(next => Practice.lesson(Progress(next)))
    } else {
      self
    }

  if self is :lesson(progress) and progress.is_finished() {
    return :lesson(Progress(try progress.lesson.next()))
  }

  self
}

pub fn Practice.draw_bar(edit self, luck: Luck) -> Bar {
  require not @is_finished()

  match edit self {
    :lesson(progress) => progress.draw_bar(luck)
    :rehearsal(bar, _) => bar
  }
}

// Whether this is the same practice, with nothing gained or lost, but with its next bar drawn.
pub spec fn Practice.has_drawn(self, earlier: Practice) -> Bool {
  match (self, earlier) {
    (:lesson(progress), :lesson(before)) => progress.has_drawn(before)
    else => self == earlier
  }
}

pub spec fn Practice.is_trying(self, turn: Turn) -> Bool {
  match self {
    :lesson(progress) => progress.is_trying(turn)
    :rehearsal(bar, reply) => turn.bar == bar and turn.wanted == reply and turn.help == :with_hen
  }
}

pub spec fn Practice.follows(self, earlier: Practice, turn: Turn) -> Bool {
  match (self, earlier) {
    (:lesson(progress), :lesson(before)) => progress.follows(before, turn)
    else => self == earlier
  }
}

pub fn Practice.hear(edit self, turn: Turn) {
  proved require @is_trying(turn)
  claim @follows(old self, turn)

  if edit self is :lesson(progress) { progress.hear(turn) }
}
