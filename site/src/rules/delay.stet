// The sound check. Mabel slaps a steady beat, you tap along, and however late your taps arrive is
// taken to be the device's delay. All times are in milliseconds.
import ./time { Time }

pub const check_beat = 750
pub const check_beats = 12

// People often tap a little ahead of a beat, so a delay can be negative. The range is one beat
// wide, since a tap that's a whole beat late looks the same as one that's on time.
pub const least_delay = -150

pub type Delay = Int where least_delay <= it < least_delay + check_beat

pub const fewest_taps = 6
const wobble = 80

// How long after its beat a tap came. Taps are timed from the first beat.
pub fn lateness(tap: Time) -> Delay {
  claim (tap - result) % check_beat == 0

  (tap - least_delay).floor_mod(check_beat) + least_delay
}

// Takes the median, which a fumbled tap or two can't drag far. It's none unless most taps agree.
pub fn measure_delay(taps: [Time]) -> Delay? {
  claim if result is some(delay) {
    agreeing = taps.count(tap => delay - 80 <= lateness(tap) <= delay + 80)
    agreeing >= 6 and 3 * agreeing >= 2 * taps.size
  }

  claim if result is some(delay) { taps.any(tap => lateness(tap) == delay) }

  if taps.is_empty() { return none }
  median = lateness(by_lateness(taps)[taps.size / 2])
  if is_steady(taps, median) { median } else { none }
}

fn by_lateness(taps: [Time]) -> List<Time> {
  claim is_permutation(result, taps)

  taps.sorted_by(lateness)
}

fn is_steady(taps: [Time], delay: Delay) -> Bool {
  agreeing = taps.count(tap => (lateness(tap) - delay).abs() <= wobble)
  agreeing >= fewest_taps and 3 * agreeing >= 2 * taps.size
}

pub proof fn lateness_is_exact(beat: u8, delay: Delay, tap: Time) {
  claim if tap == Int(beat) * check_beat + delay { lateness(tap) == delay }
}

// With `low == high`, this says that a perfectly steady delay is measured exactly.
pub proof fn a_steady_delay_is_found(taps: [Time], low: Delay, high: Delay) {
  require taps.size >= 6 and high - low <= 80
  require every tap in taps { low <= lateness(tap) <= high }
  claim measure_delay(taps) is some(delay) and low <= delay <= high
}

// However wild the fumbled taps are, up to a third of them can't hide the delay or drag it away.
pub proof fn fumbles_are_outvoted(taps: [Time], low: Delay, high: Delay) {
  spec steady = taps.count(tap => low <= lateness(tap) <= high)

  require high - low <= 80 and steady >= 6 and 3 * steady >= 2 * taps.size

  claim measure_delay(taps) is some(delay) and low <= delay <= high

  sorted = by_lateness(taps)
  a_majority_holds_the_median(sorted, low, high)
}

// If the middle tap were out of range, so would all those on one side of it be.
proof fn a_majority_holds_the_median(sorted: [Time], low: Delay, high: Delay) {
  require every later in 0..sorted.size {
    every earlier in 0..later { lateness(sorted[earlier]) <= lateness(sorted[later]) }
  }

  require 2 * sorted.count(tap => low <= lateness(tap) <= high) > sorted.size
  claim low <= lateness(sorted[sorted.size / 2]) <= high

  middle = sorted.size / 2
  cut = if lateness(sorted[middle]) < low { middle + 1 } else { middle }
  prove sorted == sorted[..cut] + sorted[cut..]
}
