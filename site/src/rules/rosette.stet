// What a finished lesson earns.
import ./lesson { Lesson, Progress }
import ./pace { Pace, pace_of }

pub data Rosette { lesson: Lesson, pace: Pace }

pub fn rosette_for(progress: Progress) -> Rosette? {
  claim (result is none) == (progress.run.size < 3)

  // It has the slowest pace among the three passes.
  claim if result is some(rosette) {
    rosette.lesson == progress.lesson and every pace: Pace {
      if progress.run.any(turn => turn.grid.step_length == pace.step_length)
          and progress.run.all(turn => turn.grid.step_length <= pace.step_length) {
        rosette.pace == pace
      }
    }
  }

  if not progress.is_finished() { return none }
  slowest = try progress.run.map(turn => turn.grid.step_length).max()
  Rosette { lesson: progress.lesson, pace: pace_of(slowest) }
}

pub fn fastest(earned: [Rosette], lesson: Lesson) -> Pace? {
  claim if result is some(pace) { earned.has(Rosette { lesson, pace }) }

  // So whatever else is earned, a rosette is never hidden by a slower one.
  claim every rosette in earned {
    if rosette.lesson == lesson {
      result is some(pace) and pace.step_length <= rosette.pace.step_length
    }
  }

  earned
    .filter(rosette => rosette.lesson == lesson)
    .min_by(rosette => rosette.pace.step_length)?.pace
}
