fn late_by(delays: [Int]) -> List<Time> {
  List.filled_by(delays.size, beat => beat * 750 + delays[beat])
}

test "the delay is the median, whatever a fumbled tap says" {
  expect measure_delay(late_by([520, 210, 190, 205, 180, 220, 200])) == 205
}

test "someone who taps ahead of the beat gets a negative delay" {
  expect measure_delay(late_by([-30, -50, -40, -35, 10, -45, -60])) == -40
}

test "too few taps, or scattered ones, measure nothing" {
  expect measure_delay([]) is none
  expect measure_delay(late_by([100, 100, 100, 100, 100])) is none
  expect measure_delay(late_by([0, 400, 150, 550, -100, 300, 50, 480])) is none
}

test "tapping twice a beat measures nothing, since either tap could be the real one" {
  expect measure_delay(List.filled_by(24, half => half * 375)) is none
}
