// Its replies are 1010_1100 to agree, 0101_0011 to object and 0011_0101 to ask why.
fn read_bits(bits: u8) -> Reading { read_reply(Pattern { bits: 0b1010_1100 }, Pattern { bits }) }

test "an exact reply is understood" {
  expect read_bits(0b1010_1100) == :understood(:agree)
  expect read_bits(0b0101_0011) == :understood(:object)
  expect read_bits(0b0011_0101) == :understood(:ask)
}

test "two slips are guessed at, and three are too many" {
  expect read_bits(0b0100_0010) == :understood(:object)
  expect read_bits(0b0100_0000) == :distant
}

test "a pattern halfway between two replies is a tie" {
  expect read_bits(0b0010_0100) == :tie
  expect read_bits(0b0111_0111) == :tie
}
