import ./script { Remark, Topic, lines }

pub const topics: List<Topic> = [
  Topic {
    name: "the soup",
    emoji: "🥣",
    remarks: [
      Remark {
        says: "You hated my soup last night, didn't you?",
        wants: :object,
        agree: lines("I gave mine to the scarecrow.", "That explains why he's been so lively."),
        object: lines("Not at all! I had three slices.", "It does set well, doesn't it?"),
        ask: lines(
          "Why, what has the scarecrow told you?",
          "Nothing. We're not on speaking terms.",
        ),
      },
      Remark {
        says: "I nearly didn't get the lid back on.",
        wants: :ask,
        agree: lines("I know. The scarecrow had to help.", "He's in my kitchen far too often."),
        object: lines(
          "You never did. The scarecrow's wearing it.",
          "So that's where he got the new hat.",
        ),
        ask: lines("Why ever not?", "It was pushing back."),
      },
      Remark {
        says: "You'll take some home, of course.",
        wants: :agree,
        agree: lines("Of course. I'll fetch the trailer.", "Bring the strong rope."),
        object: lines("No. Let the scarecrow suffer.", "He's been through enough lately."),
        ask: lines("Why me, and not the scarecrow?", "He has dinner plans. Again."),
      },
      Remark {
        says: "Gerald says it needs more turnip.",
        wants: :object,
        agree: lines("He's right. Use the scarecrow's head.", "I can't. He's been using it."),
        object: lines(
          "It could not possibly hold more turnip.",
          "That's the nicest thing you've ever said.",
        ),
        ask: lines(
          "Why, is the scarecrow missing his nose?",
          "Keep your boots down. He'll hear you.",
        ),
      },
      Remark {
        says: "Just don't feed it after midnight.",
        wants: :ask,
        agree: lines(
          "I won't. The scarecrow does the nights.",
          "He's a marvel, that man of straw.",
        ),
        object: lines("Too late. The scarecrow gave it a biscuit.", "Then it's his soup now."),
        ask: lines("Why? What happens?", "Stew."),
      },
    ],
    ending: "The soup wins first prize at the county show, in the dry stone walling class."
      + " There's plenty left.",
  },
  Topic {
    name: "the scarecrow",
    emoji: "🌾",
    remarks: [
      Remark {
        says: "That scarecrow is in a different field every morning.",
        wants: :agree,
        agree: lines("And he smells of aftershave.", "I thought that was the silage."),
        object: lines("Only the ones near the church.", "You don't think he's planning a wedding?"),
        ask: lines("Why shouldn't he visit his fiancée?", "There's going to be a wedding?"),
      },
      Remark {
        says: "I've had to start locking the broom cupboard.",
        wants: :ask,
        agree: lines("Quite right. Not before the wedding.", "The what?"),
        object: lines("Unlock it! They're engaged.", "A wedding, and I'm the last to know."),
        ask: lines("Why the broom cupboard?", "He's been leaving flowers for the mop."),
      },
      Remark {
        says: "It'll never last. He's got no brains.",
        wants: :object,
        agree: lines("True, but he's booked the church.", "Then it's a wedding, brains or not."),
        object: lines(
          "Nonsense. He's outstanding in his field.",
          "You've waited years to slap that.",
        ),
        ask: lines("Why would that stop a wedding?", "It certainly didn't stop Gerald's."),
      },
      Remark {
        says: "I suppose I should give him Saturdays off.",
        wants: :agree,
        agree: lines("Yes. The crows can cover for him.", "They do know the job."),
        object: lines("No, he'll need a fortnight for the honeymoon.", "I'd better buy a hat."),
        ask: lines("Why Saturdays? Is that the big day?", "It is now."),
      },
    ],
    ending: "The scarecrow goes part-time, and takes up the tango."
      + " The crows say that they've never been so frightened.",
  },
  Topic {
    name: "the wedding",
    emoji: "💍",
    remarks: [
      Remark {
        says: "A scarecrow and a mop! I bet I'm not even invited.",
        wants: :object,
        agree: lines(
          "You're not. It's just family and the police.",
          "The police? Has there been a robbery?",
        ),
        object: lines(
          "You are! You're giving the mop away.",
          "But I've only done half the kitchen.",
        ),
        ask: lines("Why go? The ring's stolen anyway.", "So that's who did the robbery."),
      },
      Remark {
        says: "We'll have to keep the groom away from the candles.",
        wants: :ask,
        agree: lines("Yes, and away from the church silver.", "Too late. There's been a robbery."),
        object: lines("No need. The candlesticks have vanished.", "A robbery! How exciting."),
        ask: lines("Why? He's never looked so radiant.", "That's what they said about his father."),
      },
      Remark {
        says: "Promise you'll dance with me at the reception.",
        wants: :agree,
        agree: lines("I promise. In these very boots.", "Mind your language during the polka."),
        object: lines(
          "I can't. I'm driving the getaway tractor.",
          "You might have mentioned the robbery.",
        ),
        ask: lines("Why, do you need an alibi?", "It's only a small robbery."),
      },
    ],
    ending: "It's a beautiful service. The bride weeps, and clears it up herself."
      + " The horse eats the best man.",
  },
  Topic {
    name: "the robbery",
    emoji: "💎",
    remarks: [
      Remark {
        says: "If anyone asks about the diamonds, we were both here.",
        wants: :agree,
        agree: lines("All night, slapping our boots.", "No jury could doubt it."),
        object: lines("I won't lie. The ghost saw everything.", "That ghost is a terrible gossip."),
        ask: lines("Why not blame it on the ghost?", "Good idea. He does walk through walls."),
      },
      Remark {
        says: "And it's best if nobody shakes the hen.",
        wants: :ask,
        agree: lines("Agreed. She rattles like a ghost.", "Speaking of which, don't turn round."),
        object: lines("Too late. Something invisible just did.", "Oh, not the ghost again."),
        ask: lines("Why not?", "She's worth four million pounds."),
      },
    ],
    ending: "The police never find the diamonds."
      + " The hen retires to Monaco, and doesn't write.",
  },
  Topic {
    name: "the ghost",
    emoji: "👻",
    remarks: [
      Remark {
        says: "The ghost says that we aren't real. We're just drawings.",
        wants: :object,
        agree: lines(
          "It would explain why we never go indoors.",
          "And who keeps pressing that button?",
        ),
        object: lines("Rubbish. I can feel my bruises.", "That's him told. He's gone quite pale."),
        ask: lines("Why is that giant face watching us?", "Act natural. It's got a button."),
      },
    ],
    ending: "The ghost tries a spoonful of the soup, and dies again."
      + " Mabel takes it as a compliment.",
  },
  Topic {
    name: "the awful truth",
    emoji: "👀",
    remarks: [],
    ending: "You both turn, very slowly, and look out of the screen."
      + " Mabel would like to know if you want some soup.",
  },
]
