import ./script { Remark, Topic, lines }

pub const topics: List<Topic> = [
  Topic {
    name: "the weather",
    emoji: "🌦️",
    remarks: [
      Remark {
        says: "It's going to rain at ten past three.",
        wants: :ask,
        agree: lines("Yes, the sheep announced it.", "Those sheep know far too much."),
        object: lines(
          "It isn't. The sheep have booked a picnic.",
          "Since when do sheep book things?",
        ),
        ask: lines("Why ten past three?", "My knee is never wrong."),
      },
      Remark {
        says: "You remember how it predicted the great flood.",
        wants: :agree,
        agree: lines("To the very minute.", "Admittedly, it was under water at the time."),
        object: lines(
          "That wasn't your knee. That was the sheep.",
          "They did build that boat rather early.",
        ),
        ask: lines("Why did the sheep already have snorkels?", "I've often wondered."),
      },
      Remark {
        says: "I don't listen to the other knee any more.",
        wants: :ask,
        agree: lines(
          "Wise. It's in league with the sheep.",
          "It does feel woolly in the mornings.",
        ),
        object: lines("You should. It warned us about the sheep.", "It did, and I laughed."),
        ask: lines("Why not?", "It only does the football."),
      },
      Remark {
        says: "I'm boring you with all this weather.",
        wants: :object,
        agree: lines(
          "I've started counting sheep.",
          "Count again. There's something odd about them.",
        ),
        object: lines("Never! Tell me about drizzle.", "Well! There are eleven kinds."),
        ask: lines("Why don't we discuss the sheep instead?", "I thought you'd never ask."),
      },
      Remark {
        says: "Still, it's good for the garden.",
        wants: :agree,
        agree: lines("It is good for the garden.", "What a thrilling talk this has been."),
        object: lines(
          "What garden? The sheep have paved it.",
          "I did wonder about the parking meters.",
        ),
        ask: lines("Why are the sheep digging it up?", "I expect they have a permit."),
      },
    ],
    ending: "It rains at ten past three."
      + " The knee is offered a job in television, and Mabel has to go with it.",
  },
  Topic {
    name: "the sheep",
    emoji: "🐑",
    remarks: [
      Remark {
        says: "I counted forty-one sheep. I must have got it wrong.",
        wants: :object,
        agree: lines("You did. One was a tuba.", "Don't tell me they've started a band."),
        object: lines(
          "No, there's definitely an extra one.",
          "I thought so. The one with the wristwatch.",
        ),
        ask: lines("Why not count them at band practice?", "They're in a band?"),
      },
      Remark {
        says: "I don't like to shear the tall one.",
        wants: :ask,
        agree: lines("No, he needs the hair for the band.", "Nobody told me about a band."),
        object: lines("You must. He can't see his drum kit.", "So that noise is a band!"),
        ask: lines("Why not the tall one?", "He keeps saying, “Mabel, it's me.”"),
      },
      Remark {
        says: "Come to think of it, I haven't seen Gerald since spring.",
        wants: :agree,
        agree: lines(
          "Not since he bought that woolly jumper.",
          "Oh dear. And I've had him dipped.",
        ),
        object: lines("You have! He's on the band's poster.", "Gerald? In a band?"),
        ask: lines("Why not ask the rest of his band?", "He told me he was at evening classes."),
      },
      Remark {
        says: "I suppose I ought to bring him indoors.",
        wants: :object,
        agree: lines("Yes, before the band goes on tour.", "Too late. There goes the bus."),
        object: lines(
          "Don't. He's never had so many friends.",
          "And the lawn has never looked better.",
        ),
        ask: lines("Why break up the band?", "True. They've only just got a van."),
      },
    ],
    ending: "Gerald takes second place in Best Ewe." + " He says that the judging was political.",
  },
  Topic {
    name: "the band",
    emoji: "🎺",
    remarks: [
      Remark {
        says: "Every band needs two people hitting their wellies.",
        wants: :agree,
        agree: lines("I've always said so.", "Mostly by hitting your wellies."),
        object: lines("Not this one. They only play for pirates.", "Pirates? This far inland?"),
        ask: lines("Why does their manager have a parrot?", "And a plank. Oh no. Pirates."),
      },
      Remark {
        says: "I'll take the solos. You can carry the bags.",
        wants: :object,
        agree: lines(
          "Fine. Even the one marked TREASURE?",
          "Put that down. It belongs to the pirates.",
        ),
        object: lines(
          "Never! I'm the talent in these boots.",
          "Our first row! We're a proper band now.",
        ),
        ask: lines(
          "Why is our tour bus flying a skull?",
          "I hired it from some very nice pirates.",
        ),
      },
      Remark {
        says: "We can never play Swindon again, mind.",
        wants: :ask,
        agree: lines("Not since the pirates took it.", "They've done wonders with the ring road."),
        object: lines("We can. The pirates have pardoned us.", "Then hoist the tractor!"),
        ask: lines("Why not Swindon?", "My drum solo turned out to be very rude."),
      },
    ],
    ending: "Your album, Rubber Sole, goes straight to number one."
      + " It's banned as soon as somebody translates it.",
  },
  Topic {
    name: "the pirates",
    emoji: "🦜",
    remarks: [
      Remark {
        says: "The pirate captain won't say a word to me.",
        wants: :ask,
        agree: lines(
          "He's upset. His time machine's broken.",
          "I thought he looked old-fashioned.",
        ),
        object: lines(
          "He did, next week. He has a time machine.",
          "Then I'll have been very rude.",
        ),
        ask: lines("Why won't he?", "Wooden leg. It's all just knocking."),
      },
      Remark {
        says: "Shall we mutiny? I've nothing on until five.",
        wants: :agree,
        agree: lines("Aye! I'll bring sandwiches.", "Nothing with egg. It's a small ship."),
        object: lines("No, let's steal his time machine.", "Then I've nothing on until 1705."),
        ask: lines("Why rush? He's got a time machine.", "In that case, let's do it yesterday."),
      },
    ],
    ending: "You seize the ship, and become the terror of the canal."
      + " At four miles an hour, most victims stroll away.",
  },
  Topic {
    name: "the time machine",
    emoji: "⏳",
    remarks: [
      Remark {
        says: "One quick trip in the time machine can't do any harm.",
        wants: :object,
        agree: lines("None at all. Mind that butterfly.", "What butterfly? Oh."),
        object: lines("It can! You said that tomorrow.", "So I will have. I'm sorry in advance."),
        ask: lines("Why has the hen got so many teeth?", "I may have had a little go already."),
      },
    ],
    ending: "You go back five minutes, to leave everything as it was."
      + " Mabel says that it's going to rain at ten past three.",
  },
  Topic {
    name: "the dinosaurs",
    emoji: "🦕",
    remarks: [],
    ending: "Scientists are baffled by two pairs of fossil wellies."
      + " Mabel's knee did say that there'd be a meteor.",
  },
]
