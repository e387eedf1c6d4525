// The bars that Mabel may play, and the three replies to each.
import ./pattern { Pattern, silence, steps_per_bar }

pub table Reply | label: Str | recipe: Str {
  agree         | "Agree"    | "repeat it"
  object        | "Object"   | "fill its silences"
  ask           | "Ask why"  | "play it backward"
}

pub fn Reply.to(self, heard: Pattern) -> Pattern {
  claim every step in 0..steps_per_bar {
    result.has(step) == match self {
      :agree => heard.has(step)
      :object => not heard.has(step)
      :ask => heard.has(steps_per_bar - 1 - step)
    }
  }

  match self {
    :agree => heard
    :object => heard.gaps()
    :ask => heard.backward()
  }
}

// A bar and its gaps are always eight slips apart, so the most room that the backward reply can
// have is four on each side. With four slaps, no reply is close to silence or to mashing either.
fn is_clear(pattern: Pattern) -> Bool {
  pattern.distance(pattern.backward()) == 4 and pattern.distance(silence) == 4
}

pub type Bar = Pattern where is_clear(it)

// Why a pattern isn't a bar.
pub type Flaw = slap_count(Int) | ask_sounds_like(Reply)

pub fn check_bar(pattern: Pattern) -> Bar {
  claim succeeds == is_clear(pattern)
  claim if succeeds { result == pattern }

  // The reason that's given is true.
  claim if fails :slap_count(count) {
    count != 4 and count == [0, 1, 2, 3, 4, 5, 6, 7].count(step => pattern.has(step))
  }

  claim if fails :ask_sounds_like(reply) {
    reply != :ask and reply.to(pattern) == Reply.ask.to(pattern)
  }

  if Bar.of(pattern) is some(bar) { return bar }
  count = pattern.distance(silence)
  if count != 4 { fail Flaw.slap_count(count) }
  fail Flaw.ask_sounds_like(if pattern.backward() == pattern { :agree } else { :object })
}

pub proof fn replies_differ(bar: Bar, one: Reply, other: Reply) {
  claim one == other or one.to(bar) != other.to(bar)
  claim one == other or one.to(bar).distance(other.to(bar)) >= 4
}

// A rhythm is harder for each slap that's off the beat, the more so if no slap leads into it, and
// much harder if it opens with a rest.
fn difficulty(pattern: Pattern) -> Int {
  off_beats = pattern.slaps().filter(step => step % 2 == 1)
  unprepared = off_beats.count(step => not pattern.has(step - 1))
  off_beats.size + unprepared + (if pattern.has(0) { 0 } else { 4 })
}

fn find_bars() -> List<Bar> {
  var found = List<Bar>()
  for bits in 0..256 {
    if Bar.of(Pattern { bits: u8(bits) }) is some(bar) { found.push(bar) }
  }

  found
}

const bars = find_bars()

// Each level draws from a window of the bars in order of difficulty, and overlaps the next.
const level_stride = 8
pub const bars_per_level = 16
pub const level_count = 5

pub type Level = Int where 0 <= it < level_count
pub type Luck = Int where 0 <= it < bars_per_level

// The level goes by the reply that's wanted, since that's the rhythm which the player has to tap.
pub fn choose_bar(wanted: Reply, level: Level, luck: Luck) -> Bar {
  claim never panics

  ranked(wanted)[level * level_stride + luck]
}

fn ranked(wanted: Reply) -> List<Bar> { bars.sorted_by(bar => difficulty(wanted.to(bar))) }

pub proof fn a_level_has_no_bar_twice(wanted: Reply, level: Level, one: Luck, other: Luck) {
  claim one == other or choose_bar(wanted, level, one) != choose_bar(wanted, level, other)

  prove bars.all_distinct(bar => bar.bits)

  permutation_distinct(ranked(wanted), bars, bar => bar.bits)
}
