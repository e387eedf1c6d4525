// The sound check. Mabel plays four bars of three slaps and a rest, you tap along, and however late
// your taps arrive is taken to be the device's delay. All times are in milliseconds, and taps are
// timed from her first slap.
import ./time { Time }

pub const check_beat = 750
const check_bar = 4 * check_beat
pub const check_slaps = 12

// This leaves time for the last tap to arrive from the slowest device.
pub const check_length = 18 * check_beat

// People often tap a little ahead of a beat, so a delay can be negative. A tap that's a whole bar
// late looks like one that's on time, so the range stops well short of that.
pub const least_delay = -150
pub const most_delay = 2500

pub type Delay = Int where least_delay <= it <= most_delay

// A delay, less its whole beats.
pub type Lateness = Int where least_delay <= it < least_delay + check_beat

pub const fewest_taps = 6
const wobble = 80

// From here up, a delay has a whole beat in it.
const long_delay = least_delay + check_beat

pub fn check_slap_time(slap: Int) -> Time {
  require 0 <= slap < check_slaps

  slap / 3 * check_bar + slap % 3 * check_beat
}

// How long after a beat a tap came.
pub fn lateness(tap: Time) -> Lateness {
  claim (tap - result) % check_beat == 0

  (tap - least_delay).floor_mod(check_beat) + least_delay
}

// How far a tap is from the nearest beat, if there's a beat at `beat`.
fn offset(tap: Time, beat: Lateness) -> Int {
  (tap - beat + check_beat / 2).floor_mod(check_beat) - check_beat / 2
}

// Whether a tap came from `low` to `high` after some beat.
pub spec fn is_on_beat(tap: Int, low: Int, high: Int) -> Bool {
  (tap - low).floor_mod(750) <= high - low
}

// The beat gives the delay to within whole beats, and the rests say how many of those to add.
pub fn measure_delay(taps: [Time]) -> Delay? {
  claim if result is some(delay) {
    agreeing = taps.count(tap => is_on_beat(tap, delay - 80, delay + 80))
    agreeing >= 6 and 3 * agreeing >= 2 * taps.size
  }

  claim if result is some(delay) { taps.any(tap => is_on_beat(tap, delay, delay)) }

  late = try steady_lateness(taps)
  Delay.of(late + whole_beats(taps, late) * check_beat)
}

// A few stray taps can make a short delay look whole beats longer, and the taps alone can't show
// that. So a long result counts only if the check just before it agrees.
pub fn is_believed(measured: Delay, previous: Delay?) -> Bool {
  claim result == (measured < 600 or (previous is some(other) and -80 <= measured - other <= 80))

  measured < long_delay or (previous is some(other) and (measured - other).abs() <= wobble)
}

// Takes the median, which a fumbled tap or two can't drag far. It's none unless most taps agree.
fn steady_lateness(taps: [Time]) -> Lateness? {
  claim if result is some(late) { is_steady(taps, late) }

  // Lateness wraps round at each beat, so the taps are lined up on either side of a typical one.
  typical = try taps.first_where(tap => is_steady(taps, lateness(tap)))
  median = lateness(by_offset(taps, lateness(typical))[taps.size / 2])
  if is_steady(taps, median) { median } else { none }
}

fn by_offset(taps: [Time], beat: Lateness) -> List<Time> {
  claim is_permutation(result, taps)

  taps.sorted_by(tap => offset(tap, beat))
}

fn is_steady(taps: [Time], late: Lateness) -> Bool {
  agreeing = taps.count(tap => offset(tap, late).abs() <= wobble)
  agreeing >= fewest_taps and 3 * agreeing >= 2 * taps.size
}

type WholeBeats = Int where 0 <= it < 4

// How many taps would be nearest to a rest, if the delay had this many whole beats.
fn taps_on_rests(taps: [Time], late: Lateness, beats: WholeBeats) -> Size {
  rest_begins = late + (beats + 3) * check_beat - check_beat / 2
  taps.count(tap => (tap - rest_begins).floor_mod(check_bar) < check_beat)
}

// The fewest beats that leave her rests as clear of taps as any would, give or take one stray.
fn whole_beats(taps: [Time], late: Lateness) -> WholeBeats {
  var fewest = taps.size
  for beats in 0..4 { fewest = min(fewest, taps_on_rests(taps, late, beats)) }
  for beats in 0..3 {
    if taps_on_rests(taps, late, beats) <= fewest + 1 { return beats }
  }

  3
}

// How many taps came from `low` to `high` after one of her bar's four beats.
pub spec fn taps_on(taps: [Time], beat: Int, low: Int, high: Int) -> Int {
  taps.count(tap => (tap - low - beat * 750).floor_mod(3000) <= high - low)
}

// However wild the fumbled taps are, up to a third of them can't hide the delay or drag it away, as
// long as the rests can be made out. With `low == high`, the delay is measured exactly.
pub proof fn fumbles_are_outvoted(taps: [Time], low: Delay, high: Delay) {
  spec steady = taps.count(tap => is_on_beat(tap, low, high))
  spec strays = taps_on(taps, 3, low - 375, high + 375)

  require high - low <= 80 and steady >= 6 and 3 * steady >= 2 * taps.size
  require strays <= 1
  require high < 600 or every beat in 0..3 { taps_on(taps, beat, low, high) >= strays + 2 }

  claim measure_delay(taps) is some(delay) and low <= delay <= high

  the_beat_is_found(taps, low, high)
  if steady_lateness(taps) is some(late) {
    beats = (high - late).floor_div(750)
    prove 0 <= beats <= 3 and low <= late + beats * 750 <= high
    prove taps_on_rests(taps, late, beats) <= strays
    a_slap_is_counted(taps, low, high, late, beats, 0)
    a_slap_is_counted(taps, low, high, late, beats, 1)
    a_slap_is_counted(taps, low, high, late, beats, 2)
    prove whole_beats(taps, late) == beats
  }
}

// Wherever the fumbled taps fall, they can only make a short delay look like a long one.
pub proof fn fumbles_only_add_beats(taps: [Time], low: Delay, high: Delay) {
  spec steady = taps.count(tap => is_on_beat(tap, low, high))

  require high < 600 and high - low <= 80 and steady >= 6 and 3 * steady >= 2 * taps.size

  claim if measure_delay(taps) is some(delay) { low <= delay <= high or delay >= low + 750 }

  the_beat_is_found(taps, low, high)
}

// With any other number of beats, one of her three slaps would have to be the rest.
proof fn a_slap_is_counted(
  taps: [Time],
  low: Delay,
  high: Delay,
  late: Lateness,
  beats: Int,
  beat: Int,
) {
  require 0 <= beats <= 3 and 0 <= beat < 3
  require high - low <= 80 and low <= late + beats * 750 <= high
  claim taps_on_rests(taps, late, (beats + beat + 1) % 4) >= taps_on(taps, beat, low, high)
}

proof fn the_beat_is_found(taps: [Time], low: Delay, high: Delay) {
  spec steady = taps.count(tap => is_on_beat(tap, low, high))

  require high - low <= 80 and steady >= 6 and 3 * steady >= 2 * taps.size

  claim steady_lateness(taps) is some(late) and is_on_beat(late, low, high)

  prove every tap in taps {
    if is_on_beat(tap, low, high) { is_steady(taps, lateness(tap)) }
  } by {
    if is_on_beat(tap, low, high) {
      prove taps.count(other => offset(other, lateness(tap)).abs() <= wobble) >= steady
    }
  }

  if taps.first_where(tap => is_steady(taps, lateness(tap))) is some(typical) {
    // Two majorities share a tap, so the steady taps are too near the typical one to wrap round.
    beat = lateness(typical)
    counts_overlap(
      taps,
      tap => is_on_beat(tap, low, high),
      tap => offset(tap, beat).abs() <= wobble,
    )
    from = offset(low, beat)
    to = from + high - low
    prove -160 <= from <= 80
    prove taps.count(tap => from <= offset(tap, beat) <= to) == steady
    sorted = by_offset(taps, beat)
    a_majority_holds_the_median(sorted, beat, from, to)
    prove is_on_beat(sorted[taps.size / 2], low, high)
  }
}

// If the middle tap were out of range, so would all those on one side of it be.
proof fn a_majority_holds_the_median(sorted: [Time], beat: Lateness, low: Int, high: Int) {
  require every later in 0..sorted.size {
    every earlier in 0..later { offset(sorted[earlier], beat) <= offset(sorted[later], beat) }
  }

  require 2 * sorted.count(tap => low <= offset(tap, beat) <= high) > sorted.size
  claim low <= offset(sorted[sorted.size / 2], beat) <= high

  middle = sorted.size / 2
  cut = if offset(sorted[middle], beat) < low { middle + 1 } else { middle }
  prove sorted == sorted[..cut] + sorted[cut..]
}
