// The calls in between, which name the stations that visitors add. Each could be from any day in
// its part of the story. A name may be on the map years early, so it gives nothing away.
import ./calendar { Day, Season, Weather }

pub data SmallTalk { name: Text, lines: List<Text> }

pub type Kind = everyday | last_winter | unanswered | to_iris

// A stretch of the line has the number of the story's call that it begins at.
pub table kind_on(stretch: Day) -> Kind {
  0..=29  => :everyday     // Up to How Long Have You Known.
  30..=32 => :last_winter  // Up to With You by Four.
  33..=38 => :unanswered   // Up to Hello, It's Daddy.
  else    => :to_iris
}

const everyday: List<SmallTalk> = [
  SmallTalk {
    name: "Hang On, I'm Snagged",
    lines: [
      "Hang on, I'm snagged. Somebody's put a cubicle here.",
      "No, it wasn't there this morning.",
    ],
  },
  SmallTalk {
    name: "Is That the Kettle",
    lines: [
      "Is that the kettle? Go and see to it.",
      "No, I'll hold. I like listening to the kitchen.",
    ],
  },
  SmallTalk {
    name: "Cheese and Pickle",
    lines: ["Cheese and pickle. Same as yesterday.", "Because I like it, that's why."],
  },
  SmallTalk {
    name: "Seven Letters",
    lines: ["Seven letters, light rain? Drizzle.", "Well, then your four down is wrong."],
  },
  SmallTalk {
    name: "I've Got a Coat",
    lines: ["I've got a coat. I'm looking at it now.", "It's a perfectly thick coat."],
  },
  SmallTalk {
    name: "Which Maureen",
    lines: ["Which Maureen? Hip Maureen or caravan Maureen?", "She never. In the caravan?"],
  },
  SmallTalk {
    name: "Press the Other One",
    lines: ["That's the volume. Press the other one.", "Now you've got it in Welsh."],
  },
  SmallTalk {
    name: "Still Here",
    lines: [
      "Still here. I'm just going round something.",
      "It's a longer walk than it used to be.",
    ],
  },
  SmallTalk {
    name: "It's Only a Sniff",
    lines: ["It's only a sniff, Mum.", "I am not putting an onion in my sock."],
  },
  SmallTalk {
    name: "Keep Your Money",
    lines: [
      "There was a fiver in that card. Keep your money.",
      "I'll only post it back. We can do this all year.",
    ],
  },
  SmallTalk {
    name: "You've Told Me",
    lines: ["Yes, you've told me. The one with the goat.", "No, go on. Tell it anyway."],
  },
  SmallTalk {
    name: "Get Off That Stool",
    lines: ["Why do you sound high up?", "Get off that stool. I'll do the bulb on Sunday."],
  },
  SmallTalk {
    name: "How Much Flour",
    lines: ["How much flour, though? In ounces.", "‘Until it looks right’ isn't a number."],
  },
  SmallTalk {
    name: "Bins Are Tuesday",
    lines: [
      "Bins are Tuesday, because of the bank holiday.",
      "Well, let next door be wrong, then.",
    ],
  },
  SmallTalk {
    name: "Turn the Radio Down",
    lines: [
      "Turn the radio down. I'm getting the shipping forecast.",
      "I didn't know I had competition.",
    ],
  },
  SmallTalk {
    name: "I Had It Cut",
    lines: ["I had it cut on Saturday.", "You can't possibly tell that from my voice."],
  },
  SmallTalk {
    name: "Is the Robin Back",
    lines: [
      "Is the robin back? On the spade?",
      "I don't think it's the same one, Mum. All right, it is.",
    ],
  },
  SmallTalk {
    name: "Try Your Head",
    lines: ["Not by the bed? Not in the bread bin?", "Try your head. There they are."],
  },
  SmallTalk {
    name: "Nothing Much",
    lines: ["Nothing much. You?", "No. Well. It's nice to have it confirmed."],
  },
  SmallTalk {
    name: "That's Not Gossip",
    lines: [
      "That's not gossip, it's just who's moved desks.",
      "Well, since you ask, they came in the same car.",
    ],
  },
  SmallTalk {
    name: "I Got the Cutting",
    lines: [
      "I got the cutting from the paper. About sitting down.",
      "I'm standing up now, as it happens.",
    ],
  },
  SmallTalk {
    name: "Save Me a Slice",
    lines: [
      "Is that the ginger one? Save me a slice.",
      "A proper slice. Not one you can read through.",
    ],
  },
  SmallTalk {
    name: "Was That a Gull",
    lines: ["Was that a gull? Hold the phone out again.", "We only get pigeons."],
  },
  SmallTalk {
    name: "Don't Let Him In",
    lines: ["Has he got a badge? Then don't let him in.", "Oh, the vicar. Hello, Vicar."],
  },
  SmallTalk {
    name: "It Fits Fine",
    lines: ["It fits fine. I like a long sleeve.", "I like one longer than the other."],
  },
  SmallTalk {
    name: "Dad Would Know",
    lines: [
      "It's making a sort of knocking. Dad would know.",
      "Hit it where? Oh. That's stopped it.",
    ],
  },
  SmallTalk {
    name: "Same Time Tomorrow",
    lines: ["I'd better go. Same time tomorrow?", "I know you'll be in. I just like to ask."],
  },
  SmallTalk {
    name: "You Too",
    lines: ["Yes. You too.", "I can't say it here, it's open plan. But I do."],
  },
]

const last_winter: List<SmallTalk> = [
  SmallTalk {
    name: "Three Spoonfuls",
    lines: ["Did you manage any? Three spoonfuls.", "No, that's a dinner. I've changed the rules."],
  },
  SmallTalk {
    name: "Chapter Nine",
    lines: [
      "I've brought the book in. Shut your eyes. Chapter nine.",
      "We'll skip the scenery. I want you to find out who did it.",
    ],
  },
  SmallTalk {
    name: "The Blue Blanket",
    lines: [
      "Are you warm enough? Ask Leonard for the blue blanket.",
      "Well, have it over the cat as well.",
    ],
  },
  SmallTalk {
    name: "There's No Rush",
    lines: [
      "Get your breath. There's no rush.",
      "I've got the whole hour, and I wasn't going to use it.",
    ],
  },
  SmallTalk {
    name: "Is the Tide In",
    lines: [
      "Is the tide in? Don't sit up. Leonard can look.",
      "Have him open it a crack, and we'll both listen.",
    ],
  },
  SmallTalk {
    name: "Pear Drops",
    lines: [
      "I'm down on Friday. Is there anything you fancy? Pear drops.",
      "You don't have to eat them. You can just have them by you.",
    ],
  },
]

// These don't need anything at the other end, since her line is cut off partway through.
const unanswered: List<SmallTalk> = [
  SmallTalk {
    name: "Egg and Cress",
    lines: [
      "Egg and cress today, Mum. They'd run out of cheese.",
      "I've left a gap there, for you to say something about it.",
    ],
  },
  SmallTalk {
    name: "Two Stops Past",
    lines: ["I saw your coat on the bus. Somebody else was in it.", "I went two stops past."],
  },
  SmallTalk {
    name: "Nine Across",
    lines: [
      "Nine across has been blank all week. It's a kind of stitch.",
      "I'm not looking it up. Those were always yours.",
    ],
  },
  SmallTalk {
    name: "Sunk in the Middle",
    lines: [
      "I had a go at your ginger cake. It's sunk in the middle.",
      "There's something you did that isn't on the card.",
    ],
  },
  SmallTalk {
    name: "I'm on Hold",
    lines: [
      "I haven't dialled, Mum. I just like the weight of it.",
      "If anyone asks, I'm on hold.",
    ],
  },
  SmallTalk {
    name: "That's You Told",
    lines: ["Iris found a snail, and I thought, I must tell Mum.", "So that's you told."],
  },
]

const to_iris: List<SmallTalk> = [
  SmallTalk {
    name: "Are You Nodding",
    lines: [
      "Are you nodding, Iris? You have to say it out loud.",
      "There you are. I thought I'd lost you.",
    ],
  },
  SmallTalk {
    name: "Hold It Closer",
    lines: [
      "It's a lovely drawing, Iris, but I can't see down the phone.",
      "No, not even if you hold it closer. Oh, wait. Now I can.",
    ],
  },
  SmallTalk {
    name: "Who's This, Then",
    lines: [
      "Who's this, then? Good afternoon, Rabbit.",
      "And have you eaten? Good. Put Iris back on, please.",
    ],
  },
  SmallTalk {
    name: "Wrap Up Warm",
    lines: [
      "You can go out in it, Iris, if you wrap up warm.",
      "And mind the ice. Because Daddy's mummy said so.",
    ],
  },
  SmallTalk {
    name: "He Can't Talk",
    lines: [
      "Is that Gerald? He can't talk, Iris. Let go of him.",
      "All right. Tell him it's snowing.",
    ],
  },
  SmallTalk {
    name: "One More Minute",
    lines: [
      "Daddy's got to do some work soon, Iris.",
      "Go on, then. One more minute. It's a very long cord.",
    ],
  },
]

fn Kind.talks(self) -> [SmallTalk] {
  match self {
    :everyday => everyday
    :last_winter => last_winter
    :unanswered => unanswered
    :to_iris => to_iris
  }
}

// Once he has said everything of a kind, he starts repeating himself.
pub fn numbered(kind: Kind, number: Size) -> SmallTalk {
  talks = kind.talks()
  first = talks[number % talks.size]
  match number / talks.size {
    0 => first
    1 => SmallTalk { ..first, name: "{first.name} Again" }
    times => SmallTalk { ..first, name: "{first.name} {times + 1}" }
  }
}

// What he says at the window. Small talk can fall on the date of one of the story's calls and share
// its weather, so every weather needs its words.
pub table sky(kind: Kind, weather: Weather, season: Season) -> Str {
  :to_iris     | _                 | _       => "Still snowing. Yes, at your window too."
  :unanswered  | :sun or :heat     | _       => "Sunny. You'd have been in the sea by now."
  :unanswered  | :cloud or :fog    | _       => "Grey. I thought somebody should mention it."
  :unanswered  | :wind             | _       => "Windy. It's still going your way."
  :unanswered  | :showers          | _       => "On and off. Much like me."
  :unanswered  | :rain or :storm   | _       => "Rain. It'll be on your roof by four."
  :last_winter | :cloud or :fog    | _       => "Grey and quiet. A good day for a doze."
  :last_winter | :wind             | _       => "Windy. You'll hear it in the chimney by four."
  :last_winter | :rain or :showers | _       => "Wet. You're in the best place."
  :last_winter | :frost            | _       => "Frost. Have the fire on, and never mind the bill."
  _            | :showers          | _       => "On and off. I'd risk the towels."
  _            | :wind             | :autumn => "Gusty. The leaves are coming your way."
  _            | :wind             | _       => "A good drying wind."
  _            | :cloud            | :summer => "Muggy. It can't make up its mind."
  _            | :cloud            | :winter => "It's hardly got light."
  _            | :cloud            | _       => "Grey, and it means to stay that way."
  _            | :sun              | _       => "Lovely. Take your chair outside."
  _            | :heat             | _       => "Baking. Keep the curtains drawn."
  _            | :rain             | _       => "That fine rain that gets you wet."
  _            | :storm            | _       => "Thunder. There, did you hear that one?"
  _            | :fog              | _       => "Fog. They've taken the other side of the road away."
  _            | :frost            | _       => "Bright and bitter. Put the fire on."
  _            | :snow             | _       => "Snow. It's made everything go quiet."
}
