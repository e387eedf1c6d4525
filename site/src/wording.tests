import ./rules/conversation { Conversation }
import ./rules/pattern { Pattern }

fn advice_for(bits: u8) -> Text {
  remark = Conversation(:ladder).remark()
  timing_advice(Exchange { remark, bar: Pattern { bits: 0b1010_1100 }, played: Pattern { bits } })
}

test "a sound check is suggested only for a reply that's out by a step" {
  expect advice_for(0b0101_0110) == " A step late? Try the sound check in Settings."
  expect advice_for(0b0101_1000) == " A step early? Try the sound check in Settings."
  expect advice_for(each(0, 0b1010_1100, 0b1010_1000)) == ""
}
