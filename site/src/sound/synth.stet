// Works out every sound in the yard, one sample at a time. Times here are in seconds.
import math { tau }
import random

pub const sample_rate = 32_000

// `pan` runs from -1 on your side of the yard to 1 on Mabel's.
pub table Sound | seconds: F64 | pan: F64 | keeps_time: Bool {
  her_thump     | 0.25         | 0.4      | true
  her_smack     | 0.25         | 0.4      | true
  your_slap     | 0.25         | -0.4     | false
  low_chug      | 0.3          | 0.0      | true
  high_chug     | 0.3          | 0.0      | true
  cowbell       | 0.2          | 0.0      | true
  cluck         | 0.15         | 0.0      | true
  chime         | 0.7          | 0.0      | false
  slide_whistle | 0.6          | 0.0      | false
  puzzled_horn  | 0.8          | 0.2      | false
  fanfare       | 1.6          | 0.0      | false
}

pub fn Sound.samples(self) -> List<F32> {
  var rng = random.new(1), samples = List<F32>()
  count = (@seconds * F64(sample_rate)).to_int_clamped(1, 2 * sample_rate)
  for i in 0..count {
    time = F64(i) / F64(sample_rate)

    // A wave that's cut off would click, so each one fades at its very end.
    fade = min(1.0, (@seconds - time) / 0.04)
    samples.push(F32(@wave(time, 2.0 * rng.float() - 1.0) * fade))
  }

  samples
}

fn Sound.wave(self, time: F64, noise: F64) -> F64 {
  match self {
    :her_thump => slap(time, noise, 175.0)
    :her_smack => slap(time, noise, 220.0)
    :your_slap => slap(time, noise, 290.0)
    :low_chug => chug(time, 65.4)
    :high_chug => chug(time, 98.0)
    :cowbell => 0.12 * (reed(587.0 * time) + reed(845.0 * time)) * decay(time, 0.04)
    :cluck => cluck(time)
    :chime => arpeggio(time, [659.3, 1046.5])
    :slide_whistle => slide_whistle(time)
    :puzzled_horn => puzzled_horn(time)
    :fanfare => arpeggio(time, [392.0, 523.3, 659.3, 784.0, 659.3, 784.0, 1046.5])
  }
}

fn sine(cycles: F64) -> F64 { (tau * cycles).sin() }

// The overtones let a low note be heard on a phone's speaker.
fn reed(cycles: F64) -> F64 {
  0.5 * sine(cycles)
    + 0.3 * sine(2.0 * cycles)
    + 0.25 * sine(3.0 * cycles)
    + 0.12 * sine(5.0 * cycles)
}

fn decay(time: F64, life: F64) -> F64 { (-time / life).exp() }

fn swell(time: F64, rise: F64) -> F64 { min(1.0, time / rise) }

// A slap is the crack of a palm, and then the boot's hollow note, which sags as the rubber settles.
fn slap(time: F64, noise: F64, pitch: F64) -> F64 {
  cycles = pitch * (time + 0.015 * (1.0 - decay(time, 0.015)))
  crack = noise * decay(time, 0.014)
  hollow = sine(cycles) * decay(time, 0.05) + 0.4 * sine(2.7 * cycles) * decay(time, 0.025)
  0.3 * crack + 0.34 * hollow
}

// The tractor keeps the beat. It swells, so that it can't be taken for a slap.
fn chug(time: F64, pitch: F64) -> F64 {
  rattle = 0.75 + 0.25 * sine(24.0 * time)
  0.22 * reed(pitch * time) * rattle * swell(time, 0.015) * decay(time, 0.12)
}

// A cluck is a nasal yelp that jumps up in pitch. It's loud enough to be heard over the count.
fn cluck(time: F64) -> F64 {
  cycles = 470.0 * time - 2.0 * (1.0 - decay(time, 0.012))
  nasal = 0.4 * sine(cycles) + 0.5 * sine(3.0 * cycles) + 0.3 * sine(4.0 * cycles)
  0.5 * nasal * swell(time, 0.001) * decay(time, 0.04)
}

fn arpeggio(time: F64, pitches: [F64]) -> F64 {
  var level = 0.0
  for i, pitch in pitches {
    age = time - 0.12 * F64(i)
    if age >= 0.0 { level += 0.18 * sine(pitch * age) * decay(age, 0.18) }
  }

  level
}

fn slide_whistle(time: F64) -> F64 {
  0.13 * sine(480.0 * time + 620.0 * time * time + 0.4 * sine(9.0 * time)) * swell(time, 0.05)
}

// The note dips and then rises, as a voice does when it says "Huh?".
fn puzzled_horn(time: F64) -> F64 {
  cycles = 230.0 * time - 190.0 * time * time + 220.0 * time * time * time
  0.2 * reed(cycles) * sine(1.25 * time).abs()
}
