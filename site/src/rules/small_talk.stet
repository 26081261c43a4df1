// The calls in between, which name the stations that visitors add. They could be from any year.

pub data Aside { name: Text, lines: List<Text> }

pub const asides: List<Aside> = [
  Aside {
    name: "Hang On, I'm Snagged",
    lines: [
      "Hang on, I'm snagged. Somebody's put a cubicle here.",
      "No, it wasn't there this morning.",
    ],
  },
  Aside {
    name: "Is That the Kettle",
    lines: [
      "Is that the kettle? Go and see to it.",
      "No, I'll hold. I like listening to the kitchen.",
    ],
  },
  Aside {
    name: "Cheese and Pickle",
    lines: ["Cheese and pickle. Same as yesterday.", "Because I like it, that's why."],
  },
  Aside {
    name: "Seven Letters",
    lines: ["Seven letters, light rain? Drizzle.", "Well, then your four down is wrong."],
  },
  Aside {
    name: "I've Got a Coat",
    lines: ["I've got a coat. I'm looking at it now.", "It's a perfectly thick coat."],
  },
  Aside {
    name: "Which Maureen",
    lines: ["Which Maureen? Hip Maureen or caravan Maureen?", "She never. In the caravan?"],
  },
  Aside {
    name: "Press the Other One",
    lines: ["That's the volume. Press the other one.", "Now you've got it in Welsh."],
  },
  Aside {
    name: "Still Here",
    lines: [
      "Still here. I'm just going round something.",
      "It's a longer walk than it used to be.",
    ],
  },
  Aside {
    name: "It's Only a Sniff",
    lines: ["It's only a sniff, Mum.", "I am not putting an onion in my sock."],
  },
  Aside {
    name: "Keep Your Money",
    lines: [
      "There was a fiver in that card. Keep your money.",
      "I'll only post it back. We can do this all year.",
    ],
  },
  Aside {
    name: "You've Told Me",
    lines: ["Yes, you've told me. The one with the goat.", "No, go on. Tell it anyway."],
  },
  Aside {
    name: "Get Off That Stool",
    lines: ["Why do you sound high up?", "Get off that stool. I'll do the bulb on Sunday."],
  },
  Aside {
    name: "How Much Flour",
    lines: ["How much flour, though? In ounces.", "‘Until it looks right’ isn't a number."],
  },
  Aside {
    name: "Bins Are Tuesday",
    lines: [
      "Bins are Tuesday, because of the bank holiday.",
      "Well, let next door be wrong, then.",
    ],
  },
  Aside {
    name: "Turn the Radio Down",
    lines: [
      "Turn the radio down. I'm getting the shipping forecast.",
      "I didn't know I had competition.",
    ],
  },
  Aside {
    name: "I Had It Cut",
    lines: ["I had it cut on Saturday.", "You can't possibly tell that from my voice."],
  },
  Aside {
    name: "Is the Robin Back",
    lines: [
      "Is the robin back? On the spade?",
      "I don't think it's the same one, Mum. All right, it is.",
    ],
  },
  Aside {
    name: "Try Your Head",
    lines: ["Not by the bed? Not in the bread bin?", "Try your head. There they are."],
  },
  Aside {
    name: "Nothing Much",
    lines: ["Nothing much. You?", "No. Well. It's nice to have it confirmed."],
  },
  Aside {
    name: "That's Not Gossip",
    lines: [
      "That's not gossip, it's just who's moved desks.",
      "Well, since you ask, they came in the same car.",
    ],
  },
  Aside {
    name: "I Got the Cutting",
    lines: [
      "I got the cutting from the paper. About sitting down.",
      "I'm standing up now, as it happens.",
    ],
  },
  Aside {
    name: "Save Me a Slice",
    lines: [
      "Is that the ginger one? Save me a slice.",
      "A proper slice. Not one you can read through.",
    ],
  },
  Aside {
    name: "Was That a Gull",
    lines: ["Was that a gull? Hold the phone out again.", "We only get pigeons."],
  },
  Aside {
    name: "Don't Let Him In",
    lines: ["Has he got a badge? Then don't let him in.", "Oh, the vicar. Hello, Vicar."],
  },
  Aside {
    name: "It Fits Fine",
    lines: ["It fits fine. I like a long sleeve.", "I like one longer than the other."],
  },
  Aside {
    name: "Dad Would Know",
    lines: [
      "It's making a sort of knocking. Dad would know.",
      "Hit it where? Oh. That's stopped it.",
    ],
  },
  Aside {
    name: "Same Time Tomorrow",
    lines: ["I'd better go. Same time tomorrow?", "I know you'll be in. I just like to ask."],
  },
  Aside {
    name: "You Too",
    lines: ["Yes. You too.", "I can't say it here, it's open plan. But I do."],
  },
]

// Once he has said everything, he starts repeating himself.
pub fn aside(number: Size) -> Aside {
  first = asides[number % asides.size]
  match number / asides.size {
    0 => first
    1 => Aside { ..first, name: "{first.name} Again" }
    times => Aside { ..first, name: "{first.name} {times + 1}" }
  }
}
