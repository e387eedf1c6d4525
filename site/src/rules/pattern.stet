// Rhythms on the beat grid, which has four beats of two steps each.
import json { Json }

pub const steps_per_bar = 8

pub type Step = Int where 0 <= it < steps_per_bar

// The first step is the highest bit, so a binary literal reads in the order that it's played.
pub data Pattern { bits: u8 }
pub Pattern is Json

pub const silence = Pattern { bits: 0 }

fn bit(step: Step) -> u8 { u8(0b1000_0000) >> step }

pub fn Pattern.has(self, step: Step) -> Bool { (@bits & bit(step)) != 0 }

pub fn Pattern.with_slap(self, added: Step) -> Pattern {
  claim every step in 0..steps_per_bar { result.has(step) == (@has(step) or step == added) }

  Pattern { bits: @bits | bit(added) }
}

pub fn Pattern.switched(self, chosen: Step) -> Pattern {
  claim every step in 0..steps_per_bar { result.has(step) == (@has(step) != (step == chosen)) }

  Pattern { bits: @bits ^ bit(chosen) }
}

pub fn Pattern.up_to(self, last: Step) -> Pattern {
  claim every step in 0..steps_per_bar { result.has(step) == (@has(step) and step <= last) }

  Pattern { bits: @bits & ~(bit(last) - 1) }
}

pub fn Pattern.gaps(self) -> Pattern {
  claim every step in 0..steps_per_bar { result.has(step) != @has(step) }

  Pattern { bits: ~@bits }
}

pub fn Pattern.backward(self) -> Pattern {
  claim every step in 0..steps_per_bar { result.has(step) == @has(steps_per_bar - 1 - step) }

  Pattern { bits: @bits.reverse_bits() }
}

// Counts the slips between two patterns. A slip is a slap that one has and the other lacks.
pub fn Pattern.distance(self, other: Pattern) -> Int {
  claim result == [0, 1, 2, 3, 4, 5, 6, 7].count(step => @has(step) != other.has(step))

  Int((@bits ^ other.bits).count_ones())
}

// The steps that have a slap, in order.
pub fn Pattern.slaps(self) -> List<Step> {
  claim result == range_list(0, steps_per_bar).filter(step => @has(step))

  var steps = List<Step>()
  for step in 0..steps_per_bar {
    if @has(step) { steps.push(step) }
  }

  steps
}
