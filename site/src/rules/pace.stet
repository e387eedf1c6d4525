import json { Json }

// The length of a step is in milliseconds.
pub table Pace | label: Str | step_length: Int {
  amble        | "Amble"    | 460
  trot         | "Trot"     | 360
  gallop       | "Gallop"   | 250
}

pub Pace is Json

pub fn pace_of(step_length: Int) -> Pace {
  claim every pace: Pace {
    if pace.step_length == step_length { result == pace }
  }

  if step_length <= Pace.gallop.step_length { return :gallop }
  if step_length <= Pace.trot.step_length { :trot } else { :amble }
}
