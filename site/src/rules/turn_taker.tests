// Steps that the tests of the rules share.
import ./bar { Luck, Reply }
import ./game { Game, Setup }
import ./pattern { Pattern, silence }
import ./turn { Turn }

pub const usual = Setup { delay: 0, step_length: 300, luck: 0 }

pub type Answer = wanted | keep_still | reply(Reply) | noise(Pattern) | interrupted

// Presses the button once it has rested, gives this answer, and returns the turn as it began.
pub fn take_turn(edit game: Game, answer: Answer, luck: Luck = 0) -> Turn {
  setup = Setup { ..usual, luck }
  game.press(game.rests_until(), setup)
  :playing(turn) = copy game.phase else panic("the press began a turn")
  played = match answer {
    :wanted => turn.wanted.to(turn.bar)
    :keep_still => silence
    :reply(reply) => reply.to(turn.bar)
    :noise(pattern) => pattern
    :interrupted => turn.bar
  }

  for step in played.slaps() { game.press(turn.grid.time_of(step), setup) }
  if answer == :interrupted { game.interrupt() } else { _ = game.tick(turn.grid.time_of(9)) }
  turn
}
