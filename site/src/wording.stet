// The words for each moment of the game.
import ./rules/bar { Flaw, Reply }
import ./rules/conversation { Exchange }
import ./rules/delay { Delay }
import ./rules/game { Game }
import ./rules/lesson { Lesson }
import ./rules/pattern { Pattern, Step, silence }
import ./rules/practice { Practice }
import ./rules/reading { slips }
import ./rules/rosette { Rosette }
import ./rules/time { Stamp }
import ./rules/turn { Turn }
import ./saved/failures { Failure }

pub fn button_label(game: Game, now: Stamp, known: Delay?) -> Str {
  is_between_tries = game.phase is :waiting | :checked(_, :believed(_)) | :tried(_)
  if is_between_tries and game.practice is some(practice) and practice.is_finished() {
    return if practice.onward() is none { "To the story" } else { "Next level" }
  }

  match game.phase {
    :waiting | :checked(_, :believed(_)) if game.practice is not none => "Let's go"
    :waiting => if game.talk.exchanges.is_empty() { "Say hello" } else { "Carry on" }
    :checking(_) => "Tap along"
    :checked(_, :believed(_)) => "Let's talk"
    :checked(_, :failed) => if known is none { "Try again" } else { "Carry on" }
    :checked(_, :unconfirmed(_)) => "Check again"
    :playing(turn) => match turn.part(now) {
      :listening(_) => "Listen"
      :count_in(_) => "Ready…"
      :yours(_) | :judging => "Slap!"
    }
    :judged(verdict) => if verdict.exchange.reading() is :understood(_) {
      "Carry on"
    } else {
      "Try again"
    }
    :tried(turn) => if turn.passes() { "Carry on" } else { "Try again" }
    :ended => "Next story"
  }
}

// One sentence on what to do now, or on what has just happened.
pub fn coaching(game: Game, now: Stamp, known: Delay?) -> Text {
  match game.phase {
    :waiting if game.practice is some(practice) => introduce(practice)
    :waiting if game.talk.is_over() => "That was the last reply. Carry on to see how it ends."
    :waiting => "Mabel slaps a bar. You answer by changing it, in one of three ways."
    :checking(_) => "Sound check: tap with her three slaps, and rest when she rests."
    :checked(_, :believed(delay)) =>
      "Your taps arrive {describe_delay(delay)}. That's now corrected."
    :checked(_, :failed) => match known {
      some(delay) => "That needs six steady taps. The delay stays at {describe_delay(delay)}."
      none => "That needs six steady taps. Try again, or set the delay by hand in Settings."
    }
    :checked(_, :unconfirmed(delay)) =>
      "{describe_delay(delay)} is unusually long. Check again, and rest when she rests."
    :playing(turn) => coach_turn(turn, now)
    :judged(verdict) => explain(verdict.exchange) + timing_advice(verdict.exchange)
    :tried(turn) => explain_try(turn)
    :ended => "Other replies lead to other endings."
  }
}

pub fn describe_delay(delay: Delay) -> Text {
  if delay < 0 { "{-delay} ms early" } else { "{delay} ms late" }
}

table name_failure(failure: Failure) -> Text {
  :ending  => "an ending"
  :rosette => "a rosette"
  :setting => "a setting"
  :story   => "the story"
}

pub fn warn_unsaved(failed: [Failure]) -> Text? {
  var names = failed.map(name_failure)
  last = try names.pop()
  if names.is_empty() {
    return "This browser couldn't save {last}, so a reload may lose it."
  }

  "This browser couldn't save {names.join(", ")} or {last}, so a reload may lose them."
}

fn coach_turn(turn: Turn, now: Stamp) -> Text {
  if turn.part(now) is :listening(_) { return "Listen to Mabel's bar." }
  task = "She wants you to {turn.wanted.label.lower_ascii()}: {turn.wanted.recipe}."
  match turn.help {
    none => "{task} Or don't."
    some(:with_hen) => "{task} Copy the hen, a bar later."
    some(_) => task
  }
}

pub fn name_lesson(lesson: Lesson) -> Text { "{lesson.reply.label}, level {lesson.level + 1}" }

pub fn explain_flaw(flaw: Flaw) -> Text {
  match flaw {
    :slap_count(count) =>
      "Mabel needs exactly 4 slaps to be sure of your reply, and this bar has {count}."
    :ask_sounds_like(reply) =>
      "Ask why and {reply.label} would sound the same. Try moving one slap."
  }
}

fn award(rosette: Rosette) -> Text {
  "Three in a row! That earns the {rosette.pace.label} rosette."
}

fn introduce(practice: Practice) -> Text {
  if practice.rosette() is some(rosette) { return award(rosette) }
  match practice.help() {
    :with_hen => "Mabel slaps a bar, the hen clucks the reply, and then you copy the hen."
    :from_her_bar => "Work out the reply from Mabel's bar, without the hen."
    :by_ear => "Pass three bars in a row, with no dots and no hen."
  }
}

fn explain_try(turn: Turn) -> Text {
  (reply, played) = (turn.wanted.to(turn.bar), turn.played())
  faults = [
    name_steps(reply.slaps().filter(step => not played.has(step)), "missing"),
    name_steps(played.slaps().filter(step => not reply.has(step)), "extra"),
  ].filter_map(fault => fault)

  outcome = if turn.passes() { "A pass" } else { "A miss" }
  heard = if turn.reading() is :understood(taken) { "heard “{taken.label}”" } else { "shrugs" }
  clarity = if faults.is_empty() { "loud and clear" } else { "with {faults.join(" and ")}" }
  "{outcome}. She {heard}, {clarity}."
}

fn name_steps(steps: [Step], fault: Str) -> Text? {
  var numbers = steps.map(step => "{step + 1}")
  last = try numbers.pop()
  if numbers.is_empty() { return "step {last} {fault}" }
  "steps {numbers.join(", ")} and {last} {fault}"
}

fn explain(exchange: Exchange) -> Text {
  match exchange.reading() {
    :understood(reply) => {
      count = slips(exchange.bar, exchange.played, reply)
      clarity = if count == 0 {
        "loud and clear"
      } else {
        "with {count.with_noun("slip", "slips")}"
      }

      surprise = if reply == exchange.remark.wants { "" } else { " She didn't expect that." }
      "She heard “{reply.label}”, {clarity}.{surprise}"
    }
    :tie => "She shrugs. That was halfway between two replies."
    :distant if exchange.played == silence => "She shrugs. Tap during your bar, after the count."
    :distant => "She shrugs. That wasn't close to any reply."
  }
}

// A whole reply that's out by one step suggests that the delay has changed since it was measured.
fn timing_advice(exchange: Exchange) -> Text {
  advise(exchange.played, Reply.all.map(reply => reply.to(exchange.bar)))
}

fn advise(played: Pattern, replies: [Pattern]) -> Text {
  if replies.has(played) { return "" }
  is_early = replies.any(reply => played.bits == reply.bits <<% 1)
  is_late = replies.any(reply => played.bits == reply.bits >> 1)
  way = match (is_early, is_late) {
    (true, true) => "early or late"
    (true, false) => "early"
    (false, true) => "late"
    (false, false) => return ""
  }

  " A step {way}? Try the sound check in Settings."
}

pub data Subtitles { yours: Text? = none, hers: Text? = none }

pub fn subtitles(game: Game, now: Stamp) -> Subtitles {
  match game.phase {
    :waiting | :playing(_) if game.practice is not none => Subtitles {
      hers: "This is only practice. The story can wait.",
    }
    :waiting => match game.talk.exchanges.last().map(exchange => exchange.subtitles()) {
      some(lines) => Subtitles { yours: lines.yours, hers: lines.retort }
      none => Subtitles { hers: "Can't hear a thing over this tractor. Use your boots!" }
    }
    :checking(_) => Subtitles { hers: "Are you there? Are you there?" }
    :checked(_, :believed(_)) => Subtitles {
      yours: "Here I am. Here I am.",
      hers: "There you are!",
    }
    :checked(_, :failed) => Subtitles { hers: "Hello? Are those boots switched on?" }
    :checked(_, :unconfirmed(_)) => Subtitles { hers: "You sound a long way off. Once more?" }
    :playing(_) => Subtitles { hers: game.talk.remark().says }
    :judged(verdict) => {
      lines = verdict.exchange.subtitles()
      Subtitles {
        yours: lines.yours,
        hers: if now < game.rests_until() { none } else { lines.retort },
      }
    }
    :tried(turn) => Subtitles { hers: comment_on_try(game, turn) }
    :ended => Subtitles {
      yours: "Lovely chat. My shins are killing me.",
      hers: "Same time tomorrow?",
    }
  }
}

fn comment_on_try(game: Game, turn: Turn) -> Text {
  if not turn.passes() {
    return "Same bar again, with the hen." + advise(turn.played(), [turn.wanted.to(turn.bar)])
  }

  match game.practice {
    some(practice) if practice.rosette() is some(rosette) => award(rosette)
    some(:lesson(progress)) if progress.stage == :from_her_bar => "Good. Now without the hen."
    some(:lesson(progress)) if progress.run.is_empty() => "Good. Now with just your ears."
    else => "That's it. And again!"
  }
}
