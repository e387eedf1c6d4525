import ./bar { Reply }

const heard: Bar = Pattern { bits: 0b1010_1100 }

test "Mabel answers what was played, and not what she asked for" {
  var talk = Conversation(:ladder)
  expect talk.remark().wants == :agree
  talk.hear(heard, heard.gaps())
  expect talk.exchanges[0].subtitles().yours == "Never seen that ladder in my life."
  expect talk.topic().name == "the goat"
}

test "after a shrug she makes the same remark again" {
  var talk = Conversation(:ladder)
  first = talk.remark()
  talk.hear(heard, Pattern { bits: each(0, 0b0010_0100, 0b1111_1111) })
  expect talk.remark() == first and talk.answered == 0
}

test "every way through every story has its lines and an ending" {
  story = Story.all[each(0..Story.all.size)]
  for path in 0..3.pow(replies_per_story) {
    var talk = Conversation(story), detours = 0
    for turn in 0..replies_per_story {
      reply = Reply.all[path / 3.pow(turn) % 3]
      if reply != talk.remark().wants { detours += 1 }
      talk.hear(heard, reply.to(heard))
    }

    expect talk.is_over() and talk.drift == detours
    expect not talk.topic().ending.is_blank()
  }
}
