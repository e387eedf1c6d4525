import ./rules/bar { check_bar }
import ./rules/conversation { Conversation }
import ./rules/grid { Grid }

fn advice_for(bits: u8) -> Text {
  remark = Conversation(:ladder).remark()
  timing_advice(Exchange { remark, bar: Pattern { bits: 0b1010_1100 }, played: Pattern { bits } })
}

test "a sound check is suggested only for a reply that's out by a step" {
  expect advice_for(0b0101_0110) == " A step late? Try the sound check in Settings."
  expect advice_for(0b0101_1000) == " A step early? Try the sound check in Settings."
  expect advice_for(each(0, 0b1010_1100, 0b1010_1000)) == ""
}

// The steps of a pattern that's played this many steps late. Those outside the bar are lost.
fn moved(pattern: Pattern, shift: Int) -> List<Int> {
  pattern.slaps().map(step => step + shift).filter(step => 0 <= step < 8)
}

test "the advice is right for every bar and every pattern" {
  remark = Conversation(:ladder).remark()
  patterns = List.filled_by(256, bits => Pattern { bits: u8(bits) })
  for bar in patterns.filter_map(pattern => bar.Bar.of(pattern)) {
    for played in patterns {
      shifts = [-1, 0, 1].filter(shift => {
        Reply.all.any(reply => moved(reply.to(bar), shift) == moved(played, 0))
      })

      expect timing_advice(Exchange { remark, bar, played }) == match shifts {
        [-1] => " A step early? Try the sound check in Settings."
        [1] => " A step late? Try the sound check in Settings."
        [-1, 1] => " A step early or late? Try the sound check in Settings."
        else => ""
      }
    }
  }
}

fn verdict_on(bits: u8) -> Text {
  grid = Grid { start: 0, step_length: 360 }
  taps: List<Stamp> = Pattern { bits }.slaps().map(step => grid.time_of(step))
  bar = Pattern { bits: 0b1010_1001 }
  explain_try(Turn { bar, wanted: :object, grid, delay: 0, picture_delay: 0, taps })
}

test verdict_on {
  0b0101_0110 => "A pass. She heard “Object”, loud and clear."
  0b0101_0111 => "A pass. She heard “Object”, with step 8 extra."
  0b0101_1010 => "A miss. She heard “Object”, with step 6 missing and step 5 extra."
  0b1001_0101 => "A miss. She heard “Ask why”, with steps 2 and 7 missing and steps 1 and 8 extra."
  0           => "A miss. She shrugs, with steps 2, 4, 6 and 7 missing."
}

fn refusal_of(bits: u8) -> Text? {
  _ = check_bar(Pattern { bits }) catch flaw { return explain_flaw(flaw) }
  none
}

test refusal_of {
  0b1010_1100 => none
  0           => "Mabel needs exactly 4 slaps to be sure of your reply, and this bar has 0."
  0b1010_1000 => "Mabel needs exactly 4 slaps to be sure of your reply, and this bar has 3."
  0b1111_1111 => "Mabel needs exactly 4 slaps to be sure of your reply, and this bar has 8."
  0b1001_1001 => "Ask why and Agree would sound the same. Try moving one slap."
  0b1010_1010 => "Ask why and Object would sound the same. Try moving one slap."

  // These have replies that are far enough apart, but mashing or silence would be heard as Object.
  0b1100_0000 => "Mabel needs exactly 4 slaps to be sure of your reply, and this bar has 2."
  0b0011_1111 => "Mabel needs exactly 4 slaps to be sure of your reply, and this bar has 6."
}

test "when the advice is to move one slap, that's enough" {
  patterns = List.filled_by(256, bits => Pattern { bits: u8(bits) })
  advised = patterns.filter(pattern => (refusal_of(pattern.bits) else "").ends_with("one slap."))
  expect advised.size == 22
  for pattern in advised {
    expect patterns.any(other => other.distance(pattern) == 2 and refusal_of(other.bits) is none)
  }
}
