// What the one button does at each point, and what happens as time passes.
import ../stories/stories { Story }
import ./bar { Bar, Luck, Reply, choose_bar }
import ./check { Check, Outcome }
import ./conversation { Conversation, Exchange }
import ./delay { Delay, is_believed, measure_delay }
import ./keeping { KeptStory, could_come_next, keep, retell, told }
import ./lesson { Lesson, Progress }
import ./pattern { Pattern, Step, steps_per_bar }
import ./practice { Practice }
import ./reading { read_reply }
import ./rosette { Rosette }
import ./time { Planned, Stamp, StepLength }
import ./turn { Turn, grid_for_turn, her_first_step }

const check_lead_in = 1500

// After a result, the button rests for this long, so that a straggling tap can't skip it.
pub const rest = 1200

// The sound has to be there this long before Mabel begins.
const least_notice = 200

const first_suggestion: Bar = Pattern { bits: 0b1010_1001 }

pub data Verdict { turn: Turn, exchange: Exchange }

pub type Phase =
  | waiting
  | checking(Check)
  | checked(Check, Outcome)
  | playing(Turn)
  | judged(Verdict)
  | tried(Turn)
  | ended

pub fn Phase.is_under_way(self) -> Bool { self is :playing(_) | :checking(_) }

// What a turn needs to know from outside. The delay is none until a sound check has measured it.
pub data Setup { delay: Delay?, step_length: StepLength, luck: Luck, is_delay_by_eye: Bool = false }

// What's worth saving.
pub type News = measured(Delay) | judged | reached_ending | earned(Rosette)

pub type Game {
  pub readonly talk: Conversation,
  pub readonly phase: Phase = :waiting,

  // When the latest result came. A story begins as if that were a whole rest before the page
  // opened.
  pub readonly result_at: Stamp = -rest,

  // Mabel repeats a bar until she understands a reply to it.
  pub readonly unanswered: Bar? = none,

  // The next sound check takes this with it, so it's forgotten if that one is dropped.
  pub readonly last_measured: Delay? = none,

  // While there's practice, every turn is a try, and the story waits.
  pub readonly practice: Practice? = none,

  // The bar of the latest verdict since the page opened, in any story or in practice.
  pub readonly last_judged: Bar? = none,
}
  claim if @phase is :checking(_) { @last_measured is none }
  claim if @phase is :checked(_, :unconfirmed(delay)) { @last_measured == delay }
  // During a turn she has a remark to make, and gestures for the reply that it wants.
  claim if @phase is :playing(turn) and @practice is none {
    not @talk.is_over()
      and turn.wanted == @talk.remark().wants
      and @unanswered == turn.bar
      and turn.help is none
  }
  // A try has the bar, the reply and the help that the practice has got to.
  claim if @phase is :playing(turn) and @practice is some(practice) { practice.is_trying(turn) }
  claim if @practice is none {
    @phase is not :tried(_)
  } else {
    @phase is not (:judged(_) | :ended)
  }
  // A verdict is on the turn that's shown with it, and is the latest thing in the transcript.
  claim if @phase is :judged(Verdict { turn, exchange }) {
    @talk.exchanges.last() == exchange
      and (exchange.bar, exchange.played) == (turn.bar, turn.played())
      and exchange.remark.wants == turn.wanted
  }
  claim if @phase is :ended { @talk.is_over() }
  // Whatever has been played can be reopened, and so can whatever is about to be.
  claim told(@talk.story, keep(@talk).turns) == @talk
  claim if @unanswered is some(bar) {
    could_come_next(@talk, bar)
  } else {
    @talk.shrugged_bar() is none
  }

pub fn Game.new(story: Story) -> Game { Game { talk: Conversation(story) } }

// This is none for a story that couldn't have been played.
pub fn Game.reopen(kept: KeptStory) -> Game? {
  talk = try retell(kept)
  Game { unanswered: talk.shrugged_bar(), talk }
}

pub fn Game.rests_until(self) -> Planned { @result_at + rest }

pub fn Game.start_story(edit self, story: Story) {
  claim identical(self, Game {
    ..Game(story),
    last_measured: old @last_measured,
    last_judged: old @last_judged,
  })

  self = Game {
    talk: Conversation(story),
    last_measured: @last_measured,
    last_judged: @last_judged,
  }
}

pub fn Game.start_lesson(edit self, lesson: Lesson) {
  claim identical(self, Game { ..old self, phase: :waiting, practice: :lesson(Progress(lesson)) })

  @phase = :waiting
  @practice = :lesson(Progress(lesson))
}

// What the steps of your own bar show as Practice opens.
pub fn Game.suggested_bar(self) -> Bar {
  claim match (@practice, @last_judged) {
    (some(:rehearsal(bar, _)), _) => result == bar
    (_, some(bar)) => result == bar
    (_, none) => every step: Step { result.has(step) == (step is 0 | 2 | 4 | 7) }
  }

  if @practice is some(:rehearsal(bar, _)) { return bar }
  @last_judged else first_suggestion
}

pub fn Game.start_rehearsal(edit self, bar: Bar, reply: Reply) {
  claim identical(self, Game { ..old self, phase: :waiting, practice: :rehearsal(bar, reply) })

  @phase = :waiting
  @practice = :rehearsal(bar, reply)
}

pub fn Game.end_practice(edit self) {
  claim identical(self, Game { ..old self, phase: :waiting, practice: none })

  @phase = :waiting
  @practice = none
}

pub fn Game.press(edit self, time: Stamp, setup: Setup) {
  // During a turn or a sound check, it's a tap. At any other time it goes on to what comes next,
  // unless the button is resting.
  claim match old @phase {
    :playing(turn) => @has_tapped_turn(old self, turn, time)
    :checking(check) => @has_tapped_check(old self, check, time)
    _ if old @is_ready(time) => @has_gone_on(old self, time, setup)
    else => identical(self, old self)
  }

  // A press never speaks for you, and only leaves a story once its ending has been shown.
  claim if old @phase is :ended and old @is_ready(time) {
    identical(@talk, Conversation(old @talk.story.next()))
  } else {
    identical(@talk, old @talk) and (old @unanswered is none or @unanswered == old @unanswered)
  }

  // In practice, it leaves the story alone, and the bar that's waiting for a reply there.
  claim if old @practice is not none {
    identical(@talk, old @talk) and @unanswered == old @unanswered
  }

  match edit @phase {
    :playing(turn) => turn.tap(time)
    :checking(check) => check.tap(time)
    :waiting => @go_on(time, setup)
    :checked(_, _) | :judged(_) | :tried(_) | :ended => {
      if time >= @rests_until() { @go_on(time, setup) }
    }
  }
}

// The tap plays the step that it's nearest once the delay is off, and no other. It changes nothing
// else: not the bar, its timing or its delay, and not the story.
spec fn Game.has_tapped_turn(self, earlier: Game, turn: Turn, time: Stamp) -> Bool {
  @phase is :playing(later)
    and identical(self, Game { ..earlier, phase: :playing(Turn { ..turn, taps: later.taps }) })
    and every step in 0..steps_per_bar {
      later.played().has(step)
        == (turn.played().has(step) or turn.grid.owns(step, time - turn.delay))
    }
}

// A sound check keeps each tap from 150 ms ahead of its first beat, and nothing else changes.
spec fn Game.has_tapped_check(self, earlier: Game, check: Check, time: Stamp) -> Bool {
  Check { first_beat, previous, taps } = check
  @phase is :checking(later)
    and (later.first_beat, later.previous) == (first_beat, previous)
    and later.taps == (if time >= first_beat - 150 { taps + [time - first_beat] } else { taps })
    and identical(self, Game { ..earlier, phase: @phase })
}

// Whether a press would go on to whatever comes next.
spec fn Game.is_ready(self, time: Stamp) -> Bool {
  match @phase {
    :waiting => true
    :checking(_) | :playing(_) => false
    :checked(_, _) | :judged(_) | :tried(_) | :ended => time >= @result_at + rest
  }
}

// After a result that's unconfirmed, what comes next is always another sound check.
spec fn Game.has_gone_on(self, earlier: Game, time: Stamp, setup: Setup) -> Bool {
  @remembers(earlier)
    and if earlier.phase is :checked(_, :unconfirmed(_)) {
      @has_begun_check(time) and @practice == earlier.practice
    } else if earlier.practice is some(practice) {
      @has_gone_on_with_practice(practice, time, setup)
    } else {
      @practice is none and @has_gone_on_with_story(earlier, time, setup)
    }
}

// Not even the start of the next story forgets the latest verdict. What was last measured is kept
// for the next sound check, whatever is played in between.
spec fn Game.remembers(self, earlier: Game) -> Bool {
  @last_judged == earlier.last_judged
    and earlier.last_measured
      == if @phase is :checking(check) { check.previous } else { @last_measured }
}

// In practice it's a try, which is timed like any turn, unless the last level is finished.
spec fn Game.has_gone_on_with_practice(self, earlier: Practice, time: Stamp, setup: Setup) -> Bool {
  onward = earlier.onward() else return @practice is none and @phase is :waiting
  @practice is some(practice) and practice.has_drawn(onward) and @has_begun_turn(time, setup)
}

// In a story it's the ending, or else a turn. A new bar is as hard as the story has got, and is
// drawn by the luck that was given.
spec fn Game.has_gone_on_with_story(self, earlier: Game, time: Stamp, setup: Setup) -> Bool {
  if @talk.is_over() { return @phase is :ended and @result_at == time }
  @has_begun_turn(time, setup)
    and if earlier.unanswered is none and @phase is :playing(turn) {
      turn.bar == choose_bar(turn.wanted, @talk.answered, setup.luck)
    } else {
      true
    }
}

fn Game.go_on(edit self, time: Stamp, setup: Setup) {
  proved require @phase is not (:playing(_) | :checking(_))

  if @phase is :checked(_, :unconfirmed(_)) { return @start_check(time) }
  if @practice is some(practice) {
    onward = practice.onward() else return @end_practice()
    @practice = onward
  } else if @phase is :ended {
    @start_story(@talk.story.next())
  } else if @talk.is_over() {
    @phase = :ended
    @result_at = time
    return
  }

  @start_turn(time, setup)
}

// With no delay to correct a turn by, a sound check begins in its place.
spec fn Game.has_begun_turn(self, time: Stamp, setup: Setup) -> Bool {
  delay = setup.delay else return @has_begun_check(time)

  // Someone who follows the picture is late by just the delay that's taken off.
  screen_delay = if setup.is_delay_by_eye { delay } else { 0 }
  @phase is :playing(turn)
    and turn.taps.is_empty()
    and turn.delay == delay
    and turn.picture_delay + screen_delay == turn.delay
    and turn.grid.step_length == setup.step_length
    and turn.grid.start == time + 20 * setup.step_length
}

fn Game.start_turn(edit self, time: Stamp, setup: Setup) {
  proved require if @practice is some(practice) {
    not practice.is_finished()
  } else {
    not @talk.is_over()
  }

  delay = setup.delay else return @start_check(time)
  if edit @practice is some(practice) {
    bar = practice.draw_bar(setup.luck)
    turn = setup.turn(time, delay, bar, practice.reply())
    @phase = :playing(Turn { ..turn, help: practice.help() })
  } else {
    wanted = @talk.remark().wants
    bar = @unanswered else choose_bar(wanted, @talk.answered, setup.luck)
    @unanswered = bar
    @phase = :playing(setup.turn(time, delay, bar, wanted))
  }
}

fn Setup.turn(self, time: Stamp, delay: Delay, bar: Bar, wanted: Reply) -> Turn {
  grid = grid_for_turn(time, @step_length)
  Turn { bar, wanted, grid, delay, picture_delay: if @is_delay_by_eye { 0 } else { delay } }
}

spec fn Game.has_begun_check(self, time: Stamp) -> Bool {
  @phase is :checking(check) and check.taps.is_empty() and check.first_beat == time + check_lead_in
}

pub fn Game.start_check(edit self, time: Stamp) {
  claim @has_begun_check(time)
  claim @phase is :checking(check) and check.previous == old @last_measured
  claim identical(self, Game { ..old self, phase: @phase, last_measured: none })

  previous = @last_measured.take()
  @phase = :checking(Check { first_beat: time + check_lead_in, previous })
}

// Stops asking for another sound check, so that the button goes on with the story.
pub fn Game.skip_confirming(edit self) {
  claim @phase == if old @phase is :checked(_, :unconfirmed(_)) { :waiting } else { old @phase }
  claim identical(self, Game { ..old self, phase: @phase })

  if @phase is :checked(_, :unconfirmed(_)) { @phase = :waiting }
}

pub fn Game.tick(edit self, now: Stamp) -> News? {
  // A sound check lasts for eighteen beats. Your bar ends seven and a half steps after its first,
  // and at any pace it's judged one step later, once the delay is off.
  claim match old @phase {
    :checking(check) if now >= check.first_beat + 18 * 750 =>
      @has_checked(old self, check, now, result)
    :playing(turn)
      if 2 * (now - turn.delay - turn.grid.start) >= 17 * turn.grid.step_length => if old @practice
          is none {
            @has_judged(old self, turn, now, result)
          } else {
            @has_tried(old self, turn, now, result)
          }
    else => result is none and identical(self, old self)
  }

  // A rosette comes only as a try is passed, the third in a row by ear, on three different bars.
  claim if result is some(:earned(rosette)) {
    old @phase is :playing(third)
      and old @practice is some(:lesson(progress))
      and progress.run is [first, second]
      and rosette.lesson == progress.lesson
      and first.bar != second.bar
      and first.bar != third.bar
      and second.bar != third.bar
      and every turn in [first, second, third] {
        turn.help == :by_ear and turn.played().distance(rosette.lesson.reply.to(turn.bar)) <= 1
      }
  }

  match @phase {
    :checking(check) if check.is_over(now) => @end_check(check, now)
    :playing(turn) if turn.is_over(now) => if @practice is none {
      @end_story_turn(turn, now)
    } else {
      @end_try(turn, now)
    }
    else => none
  }
}

// A check reports just what its taps measure, unless that's a long delay which the check before it
// doesn't confirm.
spec fn Game.has_checked(self, earlier: Game, check: Check, now: Stamp, news: News?) -> Bool {
  measured = measure_delay(check.taps)
  identical(self, Game { ..earlier, phase: @phase, result_at: now, last_measured: measured })
    and match measured {
      none => @phase == :checked(check, :failed) and news is none
      some(delay) if is_believed(delay, check.previous) =>
        @phase == :checked(check, :believed(delay)) and news == :measured(delay)
      some(delay) => @phase == :checked(check, :unconfirmed(delay)) and news is none
    }
}

fn Game.end_check(edit self, take check: Check, now: Stamp) -> News? {
  outcome = check.outcome()
  @last_measured = outcome.measured()
  @phase = :checked(check, outcome)
  @result_at = now
  if outcome is :believed(delay) { :measured(delay) } else { none }
}

// Mabel has heard what was played, and keeps her bar for next time only if she shrugged.
spec fn Game.has_judged(self, earlier: Game, turn: Turn, now: Stamp, news: News?) -> Bool {
  require not earlier.talk.is_over()

  reading = read_reply(turn.bar, turn.played())
  @phase is :judged(verdict)
    and verdict.turn == turn
    and verdict.exchange.reading() == reading
    and @talk.follows(earlier.talk, turn.bar, turn.played())
    and @unanswered == (if reading is :understood(_) { none } else { turn.bar })
    and @result_at == now
    and @last_measured == earlier.last_measured
    and @last_judged == turn.bar
    and @practice is none
    and news == if @talk.is_over() { :reached_ending } else { :judged }
}

fn Game.end_story_turn(edit self, take turn: Turn, now: Stamp) -> News {
  proved require @phase == :playing(turn) and @practice is none

  @talk.hear(turn.bar, turn.played())
  exchange = @talk.exchanges[@talk.exchanges.size - 1]
  if exchange.reading() is :understood(_) { @unanswered = none }
  @last_judged = turn.bar
  @phase = :judged(Verdict { turn, exchange })
  @result_at = now
  if @talk.is_over() { :reached_ending } else { :judged }
}

// A try moves the practice on and is the latest verdict, and nothing else changes.
spec fn Game.has_tried(self, earlier: Game, turn: Turn, now: Stamp, news: News?) -> Bool {
  (some(after), some(before)) = (@practice, earlier.practice) else return false
  after.follows(before, turn)
    and news == after.rosette().map(rosette => News.earned(rosette))
    and identical(self, Game {
      ..earlier,
      phase: :tried(turn),
      result_at: now,
      practice: after,
      last_judged: turn.bar,
    })
}

fn Game.end_try(edit self, take turn: Turn, now: Stamp) -> News? {
  proved require @phase == :playing(turn) and @practice is not none

  if edit @practice is some(practice) { practice.hear(turn) }
  @last_judged = turn.bar
  @phase = :tried(turn)
  @result_at = now
  :earned(try @practice?.rosette())
}

// Drops a turn or a sound check that's under way, without judging it.
pub fn Game.interrupt(edit self) {
  claim @phase == if old @phase is :playing(_) | :checking(_) { :waiting } else { old @phase }
  claim identical(self, Game { ..old self, phase: @phase })

  if @phase.is_under_way() { @phase = :waiting }
}

// Nothing could be heard until now, so a turn or a sound check begins again if she'd be too soon.
pub fn Game.begin_again_if_unheard(edit self, now: Stamp) {
  // It keeps its bar, its help, its pace and its delay, and nothing is judged or forgotten.
  claim identical(self, Game { ..old self, phase: @phase })
  claim @phase == match old @phase {
    :playing(turn) if turn.grid.start - 16 * turn.grid.step_length <= now + 200 =>
      :playing(Turn { ..turn, grid: grid_for_turn(now, turn.grid.step_length), taps: [] })
    :checking(check) if check.first_beat <= now + 200 =>
      :checking(Check { first_beat: now + check_lead_in, previous: check.previous })
    else => old @phase
  }

  match edit @phase {
    :playing(turn) if turn.grid.time_of(her_first_step) <= now + least_notice => {
      turn.grid = grid_for_turn(now, turn.grid.step_length)
      turn.taps.clear()
    }
    :checking(check) if check.first_beat <= now + least_notice => {
      check.first_beat = now + check_lead_in
      check.taps.clear()
    }
    else => {}
  }
}
