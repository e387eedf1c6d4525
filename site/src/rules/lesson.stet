// A lesson: its stages, which bar comes next, and when it's finished.
import ./bar { Bar, Level, Luck, Reply, a_level_has_no_bar_twice, bars_per_level, choose_bar }
import ./turn { Stage, Turn }

pub data Lesson { reply: Reply, level: Level }

pub fn Lesson.next(self) -> Lesson? {
  claim result == if @level < 4 { Lesson { reply: @reply, level: @level + 1 } } else { none }

  Lesson { reply: @reply, level: try Level.of(@level + 1) }
}

// These are the bars that a story draws from, when it has got that far and Mabel wants that reply.
pub spec fn Lesson.has(self, bar: Bar) -> Bool {
  any luck: Luck { bar == choose_bar(@reply, @level, luck) }
}

fn Lesson.fresh_bar(self, luck: Luck, used: [Bar]) -> Bar {
  require used.size <= 2
  claim @has(result) and not used.has(result)

  (second, third) = ((luck + 1) % bars_per_level, (luck + 2) % bars_per_level)
  proof a_level_has_no_bar_twice(@reply, @level, luck, second)
  proof a_level_has_no_bar_twice(@reply, @level, luck, third)
  proof a_level_has_no_bar_twice(@reply, @level, second, third)
  for drawn in [luck, second] {
    bar = choose_bar(@reply, @level, drawn)
    if not used.has(bar) { return bar }
  }

  choose_bar(@reply, @level, third)
}

pub const full_run = 3

pub type Progress {
  pub readonly lesson: Lesson,
  pub readonly stage: Stage = :with_hen,

  // The latest tries, for as far back as they were all passed by ear.
  pub readonly run: List<Turn> = [],

  // A bar comes back until it's passed, and once it has been missed, the hen comes with it.
  pub readonly unpassed: Bar? = none,
  pub readonly has_missed: Bool = false,
  pub readonly last_passed: Bar? = none,
}
  claim @run.size <= 3
  claim every turn in @run {
    turn.help == :by_ear
      and turn.passes()
      and turn.wanted == @lesson.reply
      and @lesson.has(turn.bar)
  }
  claim every later in 0..@run.size {
    every earlier in 0..later { @run[earlier].bar != @run[later].bar }
  }
  claim if @run.last() is some(turn) {
    @stage == :by_ear and not @has_missed and @last_passed == turn.bar
  }
  claim if @unpassed is some(bar) {
    @lesson.has(bar)
      and @last_passed != bar
      and @run.size < 3
      and every turn in @run { turn.bar != bar }
  } else {
    not @has_missed
  }

pub fn Progress.new(lesson: Lesson) -> Progress { Progress { lesson } }

pub fn Progress.is_finished(self) -> Bool { @run.size == full_run }

pub fn Progress.help(self) -> Stage {
  if @has_missed { :with_hen } else { @stage }
}

pub spec fn Progress.has_drawn(self, earlier: Progress) -> Bool {
  identical(self, Progress { ..earlier, unpassed: @unpassed })
    and (earlier.unpassed is none or @unpassed == earlier.unpassed)
}

pub fn Progress.draw_bar(edit self, luck: Luck) -> Bar {
  require not @is_finished()
  claim @has_drawn(old self) and @unpassed == result

  var used = @run.map(turn => turn.bar)
  if used.is_empty() and @last_passed is some(passed) { used.push(passed) }
  bar = @unpassed else @lesson.fresh_bar(luck, used)
  @unpassed = bar
  bar
}

pub spec fn Progress.is_trying(self, turn: Turn) -> Bool {
  @unpassed == turn.bar
    and turn.wanted == @lesson.reply
    and turn.help == if @has_missed { :with_hen } else { @stage }
}

// Whether this is where a lesson gets to when one more try is judged.
pub spec fn Progress.follows(self, earlier: Progress, turn: Turn) -> Bool {
  is_pass = turn.played().distance(earlier.lesson.reply.to(turn.bar)) <= 1
  @lesson == earlier.lesson
    and @has_missed == not is_pass
    and @unpassed == (if is_pass { none } else { turn.bar })
    and @last_passed == (if is_pass { turn.bar } else { earlier.last_passed })
    and @run == (if is_pass and turn.help == :by_ear { earlier.run + [turn] } else { [] })
    and @stage == match (earlier.stage, turn.help) {
      (:with_hen, _) if is_pass => :from_her_bar
      (:from_her_bar, some(:from_her_bar)) if is_pass => :by_ear
      else => earlier.stage
    }
}

pub fn Progress.hear(edit self, take turn: Turn) {
  proved require @is_trying(turn)
  claim @follows(old self, turn)

  if not turn.passes() {
    @has_missed = true
    @run.clear()
    return
  }

  counts = @help() == @stage
  @has_missed = false
  @unpassed = none
  @last_passed = turn.bar
  if not counts { return }
  match @stage {
    :with_hen => @stage = :from_her_bar
    :from_her_bar => @stage = :by_ear
    :by_ear => @run.push(turn)
  }
}
