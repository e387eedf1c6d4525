const grid = Grid { start: 1000, step_length: 300 }

test "taps go to the nearest step, in whatever order they come" {
  expect grid.snap([2460, 910, 1740, 2200], 0).slaps() == [0, 2, 4, 5]
}

test "a tap that's exactly between two steps goes to the later one" {
  expect grid.snap([1149], 0).slaps() == [0]
  expect grid.snap([1150], 0).slaps() == [1]
}

test "taps before and after the bar are dropped" {
  expect grid.snap([849, 3250], 0) == silence
  expect grid.snap([850, 3249], 0).slaps() == [0, 7]
}

test "a button that bounces plays its step once" {
  expect grid.snap([1300, 1320], 0).slaps() == [1]
}

test "a delay of more than a step is corrected" {
  expect grid.snap([1400, 2000, 3500], 400).slaps() == [0, 2, 7]
}
