const example = Pattern { bits: 0b1010_1100 }

expect example.slaps() == [0, 2, 4, 5]
expect Reply.agree.to(example).slaps() == [0, 2, 4, 5]
expect Reply.object.to(example).slaps() == [1, 3, 6, 7]
expect Reply.ask.to(example).slaps() == [2, 3, 5, 7]

test "a rhythm with two replies alike isn't a bar" {
  expect Bar.of(example) is not none
  expect Bar.of(Pattern { bits: 0b1001_1001 }) is none  // Backward, it's itself.
  expect Bar.of(Pattern { bits: 0b1010_1010 }) is none  // Backward, it's its own gaps.
}

test "the levels share out all 48 bars" (wanted: Reply) {
  var seen = Set<u8>()
  for level in 0..5 {
    for luck in 0..bars_per_level { _ = seen.add(choose_bar(wanted, level, luck).bits) }
  }

  expect seen.size == 48 and bars.size == 48
}

test "at the first level, the wanted reply starts on the first beat" (wanted: Reply, luck: Luck) {
  expect wanted.to(choose_bar(wanted, 0, luck)).has(0)
}
