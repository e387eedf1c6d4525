import ./script { Remark, Topic, lines }

pub const topics: List<Topic> = [
  Topic {
    name: "the ladder",
    emoji: "🪜",
    remarks: [
      Remark {
        says: "Morning! Is that my ladder against your shed?",
        wants: :agree,
        agree: lines("It is. Lovely ladder.", "I thought I knew the rungs."),
        object: lines(
          "Never seen that ladder in my life.",
          "Then the goat's been moving things again.",
        ),
        ask: lines("Why should a ladder belong to anyone?", "You've been talking to the goat."),
      },
      Remark {
        says: "I suppose you'll be keeping it forever.",
        wants: :object,
        agree: lines("Yes. We've grown very close.", "That's what the goat said about my coat."),
        object: lines("Nonsense! You can have it today.", "Good, because it's getting urgent."),
        ask: lines("Why must anything end?", "Don't. I get enough of that from the goat."),
      },
      Remark {
        says: "I really do need it before dark.",
        wants: :ask,
        agree: lines(
          "Before dark. No further questions.",
          "Even the goat takes more interest in me.",
        ),
        object: lines(
          "You don't. Nobody needs to be that high.",
          "Tell that to the goat. He has ambitions.",
        ),
        ask: lines("Why before dark?", "I left Gerald on the roof."),
      },
      Remark {
        says: "He's been up there since Tuesday. Am I a bad wife?",
        wants: :object,
        agree: lines("The worst I've ever met.", "The goat said the same, and he's no saint."),
        object: lines("Not at all. He loves a view.", "And I have been throwing him sandwiches."),
        ask: lines("Why Tuesday?", "I was distracted. It was the goat again."),
      },
      Remark {
        says: "So you'll bring it round after lunch?",
        wants: :agree,
        agree: lines("Straight after lunch.", "No rush. Have pudding."),
        object: lines("Sorry, I've promised it to the goat.", "He can already climb!"),
        ask: lines("Why not let him jump?", "He'd land on the goat."),
      },
    ],
    ending: "The ladder goes home, and Gerald comes down off the roof."
      + " He asks if he can go back up on Thursday.",
  },
  Topic {
    name: "the goat",
    emoji: "🐐",
    remarks: [
      Remark {
        says: "That goat is up to something. He's bought a tie.",
        wants: :ask,
        agree: lines("And very distinguished he looks.", "So he's got your vote already."),
        object: lines("That's no tie. That's a rosette.", "A rosette! Is there an election on?"),
        ask: lines("Why would a goat need a tie?", "I hoped it was lunch, but he's ironed it."),
      },
      Remark {
        says: "Perhaps I'm imagining things.",
        wants: :object,
        agree: lines("You are. Ignore the posters.", "Posters? He's standing for election!"),
        object: lines("No, I've seen his briefcase.", "Thank you! Gerald said it was a bucket."),
        ask: lines(
          "Why imagine, when he's left a leaflet?",
          "An election leaflet. Half eaten, too.",
        ),
      },
      Remark {
        says: "One of us ought to have a word with him.",
        wants: :agree,
        agree: lines("I'll go. I'll bring a cabbage.", "Make an appointment. He's very busy."),
        object: lines("Not while he's out kissing babies.", "Oh no. It's an election, isn't it?"),
        ask: lines("Why not wait for the debate?", "Nobody told me there was an election."),
      },
      Remark {
        says: "And whatever you do, don't sign anything.",
        wants: :ask,
        agree: lines("Only his nomination papers.", "Well, that's the election settled."),
        object: lines("Too late. I'm his campaign manager.", "I hope you're happy on polling day."),
        ask: lines("Why not?", "That's how he got the top field."),
      },
    ],
    ending: "The goat now owns the top field, the shed and the ladder."
      + " The rent is reasonable, and payable in cardigans.",
  },
  Topic {
    name: "the election",
    emoji: "🗳️",
    remarks: [
      Remark {
        says: "We can't have a goat for mayor. Not again.",
        wants: :agree,
        agree: lines("Never again. He ate the budget.", "It's the only year that it balanced."),
        object: lines("We can! He's promised us a navy.", "A navy? We've only got the duck pond."),
        ask: lines("Why not? He got us the submarine.", "So that's what's in the duck pond."),
      },
      Remark {
        says: "I'd stand myself, but I'm far too shy.",
        wants: :object,
        agree: lines("You are. Go and hide in the pond.", "I can't. There's a submarine in it."),
        object: lines(
          "Shy? You're shouting with your legs.",
          "True. I am a natural public slapper.",
        ),
        ask: lines(
          "Why stand, when you could be admiral?",
          "Of one submarine? I suppose it's a start.",
        ),
      },
      Remark {
        says: "My first act will be to abolish Wednesday.",
        wants: :ask,
        agree: lines(
          "Good. That's when they test the torpedoes.",
          "I knew that wasn't a heron in the pond.",
        ),
        object: lines(
          "You can't! It's when the submarine comes up.",
          "Then they'll have to hold their breath.",
        ),
        ask: lines("Why Wednesday?", "It knows what it did."),
      },
    ],
    ending: "Mabel is elected mayor by one vote, after the goat eats the others."
      + " An inquiry into the ladder will report in nine years.",
  },
  Topic {
    name: "the submarine",
    emoji: "⚓",
    remarks: [
      Remark {
        says: "That submarine has been watching my washing.",
        wants: :ask,
        agree: lines(
          "Who wouldn't? Those are fine socks.",
          "They say you can see them from the Moon.",
        ),
        object: lines(
          "It hasn't. It's pointing straight up.",
          "Then it's watching the Moon. So am I.",
        ),
        ask: lines("Why your washing?", "It seems my socks spell SURRENDER."),
      },
      Remark {
        says: "Should I just hand over the farm?",
        wants: :object,
        agree: lines("Yes, and move somewhere quieter.", "I hear the Moon has very few tractors."),
        object: lines("Never! Hang out the big trousers.", "The big trousers! So it's war."),
        ask: lines("Why? Where would you go?", "I've a cousin on the Moon."),
      },
    ],
    ending: "After a tense afternoon, the submarine surrenders to a line of washing."
      + " The ducks are given medals. Nobody mentions the ladder.",
  },
  Topic {
    name: "the Moon",
    emoji: "🌙",
    remarks: [
      Remark {
        says: "The Moon looks close tonight. I reckon we could reach it.",
        wants: :agree,
        agree: lines(
          "Easily. We'd just need something with rungs.",
          "If only one of us had such a thing.",
        ),
        object: lines(
          "That's not the Moon. That's a cheddar.",
          "Then it's coming in awfully fast.",
        ),
        ask: lines("Why does it smell of cheese?", "And why is it getting bigger?"),
      },
    ],
    ending: "You reach the Moon a little after tea, and the ladder falls over behind you."
      + " Mabel is now fairly sure that it was hers.",
  },
  Topic {
    name: "the end of the world",
    emoji: "🧀",
    remarks: [],
    ending: "A colossal cheese strikes the Earth, and civilization ends in a fondue."
      + " Only two people have the right boots for it.",
  },
]
