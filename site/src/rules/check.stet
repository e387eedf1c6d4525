// One sound check, from its first beat to its outcome. delay.stet has how its taps are measured.
import ./delay { Delay, check_length, is_believed, least_delay, measure_delay }
import ./time { Planned, Stamp, Time }

// Its taps are timed from its first beat. `previous` is what the check just before it measured.
pub data Check { first_beat: Planned, previous: Delay?, taps: List<Time> = [] }

// Only a delay that's believed is saved. One that's unconfirmed needs another check.
pub type Outcome = believed(Delay) | unconfirmed(Delay) | failed

pub fn Outcome.measured(self) -> Delay? {
  match self {
    :believed(delay) | :unconfirmed(delay) => delay
    :failed => none
  }
}

pub fn Check.tap(edit self, time: Stamp) {
  if time - @first_beat >= least_delay { @taps.push(time - @first_beat) }
}

pub fn Check.is_over(self, now: Stamp) -> Bool { now >= @first_beat + check_length }

pub fn Check.outcome(self) -> Outcome {
  delay = measure_delay(@taps) else return :failed
  if is_believed(delay, @previous) { :believed(delay) } else { :unconfirmed(delay) }
}
