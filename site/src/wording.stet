// The words for each moment of the game.
import ./rules/bar { Reply }
import ./rules/conversation { Exchange }
import ./rules/delay { Delay }
import ./rules/game { Game }
import ./rules/pattern { silence }
import ./rules/reading { slips }
import ./rules/time { Stamp }
import ./rules/turn { Turn }

pub fn button_label(game: Game, now: Stamp, known: Delay?) -> Str {
  match game.phase {
    :waiting => if game.talk.exchanges.is_empty() { "Say hello" } else { "Carry on" }
    :checking(_) => "Tap along"
    :checked(_, some(_)) => "Let's talk"
    :checked(_, none) => if known is none { "Try again" } else { "Carry on" }
    :unconfirmed(_, _) => "Check again"
    :playing(turn) => match turn.part(now) {
      :settling | :hers(_) => "Listen"
      :count_in(_) => "Ready…"
      :yours(_) | :judging => "Slap!"
    }
    :judged(verdict) => if verdict.exchange.reading() is :understood(_) {
      "Carry on"
    } else {
      "Try again"
    }
    :ended => "Next story"
  }
}

// One sentence on what to do now, or on what has just happened.
pub fn coaching(game: Game, now: Stamp, known: Delay?) -> Text {
  match game.phase {
    :waiting if game.talk.is_over() => "That was the last reply. Carry on to see how it ends."
    :waiting => "Mabel slaps a bar. You answer by changing it, in one of three ways."
    :checking(_) => "Sound check: tap with her three slaps, and rest when she rests."
    :checked(_, some(delay)) => "Your taps arrive {describe_delay(delay)}. That's now corrected."
    :checked(_, none) => match known {
      some(delay) => "That needs six steady taps. The delay stays at {describe_delay(delay)}."
      none => "That needs six steady taps. Try again, or set the delay by hand in Settings."
    }
    :unconfirmed(_, delay) =>
      "{describe_delay(delay)} is unusually long. Check again, and rest when she rests."
    :playing(turn) => coach_turn(turn, now)
    :judged(verdict) => explain(verdict.exchange) + timing_advice(verdict.exchange)
    :ended => "Other replies lead to other endings."
  }
}

pub fn describe_delay(delay: Delay) -> Text {
  if delay < 0 { "{-delay} ms early" } else { "{delay} ms late" }
}

fn coach_turn(turn: Turn, now: Stamp) -> Text {
  if turn.part(now) is :settling | :hers(_) { return "Listen to Mabel's bar." }
  "She wants you to {turn.wanted.label.lower_ascii()}: {turn.wanted.recipe}. Or don't."
}

fn explain(exchange: Exchange) -> Text {
  match exchange.reading() {
    :understood(reply) => {
      count = slips(exchange.bar, exchange.played, reply)
      clarity = if count == 0 {
        "loud and clear"
      } else {
        "with {count.with_noun("slip", "slips")}"
      }

      surprise = if reply == exchange.remark.wants { "" } else { " She didn't expect that." }
      "She heard “{reply.label}”, {clarity}.{surprise}"
    }
    :tie => "She shrugs. That was halfway between two replies."
    :distant if exchange.played == silence => "She shrugs. Tap during your bar, after the count."
    :distant => "She shrugs. That wasn't close to any reply."
  }
}

// A whole reply that's out by one step suggests that the delay has changed since it was measured.
fn timing_advice(exchange: Exchange) -> Text {
  if exchange.is_flawless() { return "" }
  replies = Reply.all.map(reply => reply.to(exchange.bar).bits)
  is_early = replies.any(bits => exchange.played.bits == bits <<% 1)
  is_late = replies.any(bits => exchange.played.bits == bits >> 1)
  way = match (is_early, is_late) {
    (true, true) => "early or late"
    (true, false) => "early"
    (false, true) => "late"
    (false, false) => return ""
  }

  " A step {way}? Try the sound check in Settings."
}

pub data Subtitles { yours: Text? = none, hers: Text? = none }

pub fn subtitles(game: Game, now: Stamp) -> Subtitles {
  match game.phase {
    :waiting => match game.talk.exchanges.last().map(exchange => exchange.subtitles()) {
      some(lines) => Subtitles { yours: lines.yours, hers: lines.retort }
      none => Subtitles { hers: "Can't hear a thing over this tractor. Use your boots!" }
    }
    :checking(_) => Subtitles { hers: "Are you there? Are you there?" }
    :checked(_, some(_)) => Subtitles { yours: "Here I am. Here I am.", hers: "There you are!" }
    :checked(_, none) => Subtitles { hers: "Hello? Are those boots switched on?" }
    :unconfirmed(_, _) => Subtitles { hers: "You sound a long way off. Once more?" }
    :playing(_) => Subtitles { hers: game.talk.remark().says }
    :judged(verdict) => {
      lines = verdict.exchange.subtitles()
      Subtitles {
        yours: lines.yours,
        hers: if now < game.rests_until { none } else { lines.retort },
      }
    }
    :ended => Subtitles {
      yours: "Lovely chat. My shins are killing me.",
      hers: "Same time tomorrow?",
    }
  }
}
