// How Mabel reads the pattern that you played. What she was hoping for doesn't come into it.
import ./bar { Bar, Reply, check_bar }
import ./pattern { Pattern, silence }

// She guesses at a pattern that's this many slips from a reply, but no more.
pub const most_slips = 2

pub type Reading = understood(Reply) | tie | distant

pub fn slips(heard: Pattern, played: Pattern, reply: Reply) -> Int {
  played.distance(reply.to(heard))
}

spec fn is_nearest(heard: Pattern, played: Pattern, reply: Reply) -> Bool {
  every other: Reply {
    other == reply or slips(heard, played, reply) < slips(heard, played, other)
  }
}

pub fn read_reply(heard: Bar, played: Pattern) -> Reading {
  claim every reply: Reply {
    (result == :understood(reply))
      == (is_nearest(heard, played, reply) and slips(heard, played, reply) <= 2)
  }

  claim (result == :distant) == every reply: Reply { slips(heard, played, reply) > 2 }

  agreeing = slips(heard, played, :agree)
  objecting = slips(heard, played, :object)
  asking = slips(heard, played, :ask)
  if min(agreeing, min(objecting, asking)) > most_slips { return :distant }
  if agreeing < min(objecting, asking) { return :understood(:agree) }
  if objecting < min(agreeing, asking) { return :understood(:object) }
  if asking < min(agreeing, objecting) { return :understood(:ask) }
  :tie
}

// These are the harms: playing well and getting a shrug, having words put in your mouth, and
// getting anywhere by keeping still or by hitting every step.
pub proof fn one_slip_is_forgiven(heard: Bar, played: Pattern, meant: Reply) {
  claim if played.distance(meant.to(heard)) <= 1 { read_reply(heard, played) == :understood(meant) }
}

pub proof fn two_slips_never_say_something_else(
  heard: Bar,
  played: Pattern,
  meant: Reply,
  other: Reply,
) {
  claim if played.distance(meant.to(heard)) <= 2 and other != meant {
    read_reply(heard, played) != :understood(other)
  }
}

pub proof fn noise_says_nothing(heard: Bar) {
  claim read_reply(heard, silence) == :distant
  claim read_reply(heard, Pattern { bits: 0b1111_1111 }) == :distant
}

spec fn is_taken_for_object(heard: Pattern, played: Pattern) -> Bool {
  is_nearest(heard, played, :object) and slips(heard, played, :object) <= 2
}

// Nor is a bar of your own refused for nothing. Two of its replies would be too close, or keeping
// still or hitting every step would be taken for Object.
pub proof fn only_a_confusing_bar_is_refused(heard: Pattern) {
  claim if check_bar(heard) fails {
    slips(heard, Reply.ask.to(heard), :agree) < 4
      or slips(heard, Reply.ask.to(heard), :object) < 4
      or is_taken_for_object(heard, silence)
      or is_taken_for_object(heard, Pattern { bits: 0b1111_1111 })
  }
}
