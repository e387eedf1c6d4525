import ./bar { Luck }
import ./game { Game }
import ./pattern { silence }
import ./promises { reload }
import ./turn_taker { Answer, take_turn }

test "a reload after any turn changes nothing that was said, and keeps a shrug's bar" (
  story: Story,
  turns: List<(Luck, Answer)>,
) {
  var game = Game(story), shrugged_at: Bar? = none
  for (luck, answer) in turns {
    if game.talk.is_over() { break }
    answered = game.talk.answered
    bar = take_turn(edit game, answer, luck: luck).bar
    expect shrugged_at is none or shrugged_at == bar
    if answer != :interrupted {
      shrugged_at = if game.talk.answered == answered { bar } else { none }
    }

    reopened = reload(game) else panic("a story that was played can be reopened")
    expect reopened.talk == game.talk and reopened.phase is :waiting
    game = reopened
  }
}

// The story in which she's been agreed with this many times.
fn agreed(times: Int) -> Game {
  var game = Game(:soup)
  for _ in 0..times {
    game = reload(after_turn(game, 0, :reply(:agree))) else panic("it reopens")
  }

  game
}

fn after_turn(take game: Game, luck: Luck, answer: Answer) -> Game {
  _ = take_turn(edit game, answer, luck: luck)
  game
}

const all_bars =
  List.filled_by(256, bits => Pattern { bits: u8(bits) }).filter_map(it => Bar.of(it))

fn can_be_added(game: Game, bar: Bar, played: Pattern) -> Bool {
  var kept = keep(game.talk)
  kept.turns.push(KeptTurn { bar, played })
  retell(kept) is not none
}

test "a story reopens only with a bar that the game could have played there" {
  game = agreed(each(0..5))
  start = if each(false, true) {
    reload(after_turn(game, 3, :noise(silence))) else panic("it reopens")
  } else {
    game
  }

  var playable = Set<Bar>()
  for luck in 0..16 {
    var tried = copy start
    _ = playable.add(take_turn(edit tried, :interrupted, luck: luck).bar)
  }

  expect playable.size == if start.talk.shrugs() == 0 { 16 } else { 1 }
  for bar in all_bars { expect can_be_added(start, bar, bar) == playable.has(bar) }
}

test "nothing can follow the fifth reply, not even a shrug" {
  game = agreed(5)
  expect game.talk.is_over()
  for bar in all_bars { expect not can_be_added(game, bar, bar) }
  for bar in all_bars { expect not can_be_added(game, bar, silence) }
}
