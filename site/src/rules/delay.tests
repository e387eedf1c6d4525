fn late_by(delays: [Int]) -> List<Time> {
  List.filled_by(delays.size, beat => beat * 750 + delays[beat])
}

test "the delay is the median, whatever a fumbled tap says" {
  expect measure_delay(late_by([520, 210, 190, 205, 180, 220, 200])) == 205
}

test "someone who taps ahead of the beat gets a negative delay" {
  expect measure_delay(late_by([-30, -50, -40, -35, 10, -45, -60])) == -40
}

test "too few taps, or scattered ones, measure nothing" {
  expect measure_delay([]) is none
  expect measure_delay(late_by([100, 100, 100, 100, 100])) is none
  expect measure_delay(late_by([0, 400, 150, 550, -100, 300, 50, 480])) is none
}

test "tapping twice a beat measures nothing, since either tap could be the real one" {
  expect measure_delay(List.filled_by(24, half => half * 375)) is none
}

const her_beats = [0, 1, 2, 4, 5, 6, 8, 9, 10, 12, 13, 14]

fn on_beats(beats: [Int], delay: Int) -> List<Time> { beats.map(beat => beat * 750 + delay) }

test "any two slaps that are missed, or rests that are tapped, don't change the delay" {
  delay = each(-150, 0, 599, 600, 1400, 2500)
  beats = List.filled_by(17, beat => beat)
  for one in beats {
    for other in beats {
      tapped = beats.filter(beat => her_beats.has(beat) != (beat == one or beat == other))
      expect measure_delay(on_beats(tapped, delay)) == delay
    }
  }
}

test "someone who joins in late isn't taken for a slow device" (delay: Delay) {
  for missed in 0..=6 {
    expect measure_delay(on_beats(her_beats[missed..], delay)) == delay
  }
}

test "tapping straight through the rests still measures a short delay" (delay: Lateness) {
  for first in 0..6 {
    for count in 6..=18 - first {
      expect measure_delay(on_beats(List.filled_by(count, beat => first + beat), delay)) == delay
    }
  }
}
