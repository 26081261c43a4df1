// Martin's half of the calls, one for each day that the page shows. His mother lives on the coast
// to the east, so his weather reaches her by teatime.
import ./calendar { Weather }

// He says `lines` on the way, and `sky` at the window. The station's name is among his words.
pub data Call { name: Text, weather: Weather, lines: List<Text>, sky: Text }

pub const last_call_with_mum = 33

pub const calls: List<Call> = [
  Call {
    name: "Hello, It's Me",
    weather: :rain,
    lines: [
      "Hello, it's me. Martin. How many people call you Mum?",
      "It's very roomy. It's just me and a desk so far.",
      "Hang on, I'll see if the cord reaches.",
    ],
    sky: "Rain, heading your way. It'll be with you by four.",
  },
  Call {
    name: "Did You Eat",
    weather: :cloud,
    lines: [
      "They've put a cubicle in. Right where I walk.",
      "Never mind that. Did you eat?",
      "Toast isn't a dinner, Mum. It's still worth cooking for one.",
    ],
    sky: "Grey all over, like the lid's on.",
  },
  Call {
    name: "Mind the Ice",
    weather: :frost,
    lines: [
      "If you must go to the post box, mind the ice.",
      "The salt's in the shed, where Dad kept it.",
      "No. I know you haven't been in there. Use the table salt.",
    ],
    sky: "Hard frost. Every roof's been sugared.",
  },
  Call {
    name: "No You Hang Up",
    weather: :wind,
    lines: [
      "Right, that's my hour gone.",
      "No, you hang up.",
      "I can hear you breathing, Mum. I can hear the clock.",
    ],
    sky: "Blowing a gale, since you're still there. Double pegs.",
  },
  Call {
    name: "Whose Cat",
    weather: :showers,
    lines: [
      "Whose cat?",
      "Well, if you've bought it a bowl, it's your cat.",
      "You can't call a cat Gerald. That's Dad's name.",
    ],
    sky: "Sun and showers. The tree by the bus stop's out.",
  },
  Call {
    name: "Just a Colleague",
    weather: :sun,
    lines: [
      "Nothing much. Anita lent me her stapler.",
      "Anita from Accounts. She's just a colleague.",
      "I haven't got a voice on. This is my voice.",
    ],
    sky: "Not a cloud. You could do the blankets.",
  },
  Call {
    name: "You Went in the Shed",
    weather: :heat,
    lines: [
      "You went in the shed? On your own?",
      "His geranium? After all this time with no water?",
      "Under the leak. He always said he'd fix that roof.",
    ],
    sky: "Scorching. Give it a drink, and have one yourself.",
  },
  Call {
    name: "It Came in the Post",
    weather: :cloud,
    lines: [
      "It came in the post, in a wet sock.",
      "One leaf and a stalk. It's on the windowsill.",
      "I'm not going to talk to it. There are people here now.",
    ],
    sky: "Overcast, but bright enough for a cutting.",
  },
  Call {
    name: "Anita Says Fog",
    weather: :fog,
    lines: [
      "I can't see out from my desk any more.",
      "But Anita says fog. She came by specially.",
      "It is not the long way round. Well, it is.",
    ],
    sky: "She's right. I can't even see the gasworks.",
  },
  Call {
    name: "Lay Another Place",
    weather: :snow,
    lines: [
      "I'm on the ten past two on Saturday.",
      "Could you lay another place?",
      "Mum? Have you put the phone down to tell next door?",
    ],
    sky: "Snow! Big slow flakes. With you by four.",
  },
  Call {
    name: "At Your Age",
    weather: :rain,
    lines: [
      "Swimming lessons? At your age?",
      "No, you're right. That came out wrong.",
      "Seventy years by the sea and never been in. I had no idea.",
    ],
    sky: "Tipping down. You'll be wet before you get there.",
  },
  Call {
    name: "A Whole Width",
    weather: :wind,
    lines: [
      "A whole width! With no float?",
      "I'm telling Gordon. Gordon, she did a width.",
      "Gordon says well done. He does the post.",
    ],
    sky: "Blustery. There's a man chasing his hat.",
  },
  Call {
    name: "Who's Leonard",
    weather: :showers,
    lines: [
      "I rang twice yesterday, and you were out.",
      "Who's Leonard?",
      "Just someone from the slow lane. You've got a voice on.",
    ],
    sky: "Showers. Has this Leonard got an umbrella?",
  },
  Call {
    name: "I Didn't Mean It",
    weather: :storm,
    lines: [
      "What I said about Dad's chair. I didn't mean it.",
      "It's only a chair. Of course he can sit in it.",
      "Three days is the longest we've gone. I didn't like it.",
    ],
    sky: "Thunder here, but it's clearing the air.",
  },
  Call {
    name: "In the Actual Sea",
    weather: :heat,
    lines: [
      "In the sea? In the actual sea?",
      "Out to the yellow buoy! What did the house look like?",
      "Small. Yes, I suppose it would.",
    ],
    sky: "Dot said it was baking, and Dot's right.",
  },
  Call {
    name: "Gran's Ring",
    weather: :cloud,
    lines: [
      "Have you still got Gran's ring?",
      "No reason. I'm whispering because she's six desks away.",
      "What do you mean, you had it cleaned in January?",
    ],
    sky: "Cloudy, I think. Sorry, I wasn't really looking.",
  },
  Call {
    name: "She Said Yes",
    weather: :rain,
    lines: [
      "Are you sitting down? Move the cat, then.",
      "She said yes. At the bus stop. We missed the bus.",
      "Don't, you'll start me off.",
    ],
    sky: "It's pouring. It's absolutely beautiful.",
  },
  Call {
    name: "Not the Green Hat",
    weather: :frost,
    lines: [
      "Forty guests, and her side's two hundred.",
      "Wear whatever you like. Not the green hat.",
      "Yes, bring Leonard. I've already written his card.",
    ],
    sky: "Frosty and dead still. Vest weather.",
  },
  Call {
    name: "Look Left of the Pier",
    weather: :sun,
    lines: [
      "It's a comet. Go out tonight and look left of the pier.",
      "We'll go up on the car park at eight and look too.",
      "Not for two thousand years, so don't stop to wash up.",
    ],
    sky: "Clear as a bell. It should hold for both of us.",
  },
  Call {
    name: "You Danced",
    weather: :showers,
    lines: [
      "We've got the photos back. You danced!",
      "You and Anita's dad are just a blur.",
      "All right. I was wrong about the hat.",
    ],
    sky: "A shower, and blossom all over the road like confetti.",
  },
  Call {
    name: "Start Knitting",
    weather: :sun,
    lines: [
      "We're not telling anyone yet, so don't tell next door.",
      "But you might want to start knitting.",
      "Smaller than that. Much smaller. About January.",
    ],
    sky: "Sunny. Everything's ever so green.",
  },
  Call {
    name: "Now You Tell Me",
    weather: :rain,
    lines: [
      "Is that you? You sound so close. How was the plane?",
      "Lisbon! And you asked for the window seat.",
      "Go on, then. Now you tell me what it's doing.",
    ],
    sky: "Is it really that blue? Only drizzle here.",
  },
  Call {
    name: "What Sort of Tests",
    weather: :cloud,
    lines: [
      "Leonard says you've missed swimming twice.",
      "What sort of tests?",
      "You'd say if it wasn't routine. Mum. You would say.",
    ],
    sky: "Clouding over a bit. It might be nothing.",
  },
  Call {
    name: "Read Me the Letter",
    weather: :fog,
    lines: [
      "Get your glasses and read me the letter.",
      "Spell that. No, I'm writing it down.",
      "I'll take you on Thursdays. I don't care what they say here.",
    ],
    sky: "Fog. I can't see very far ahead.",
  },
  Call {
    name: "She's Early",
    weather: :snow,
    lines: [
      "She's early! Ten past four this morning. Five pounds two.",
      "I only came in because I wanted to tell you from here.",
      "Iris. Yes. After you. Who else do we know?",
    ],
    sky: "It's snowing, Mum. It's her first weather.",
  },
  Call {
    name: "Was I Like This",
    weather: :rain,
    lines: [
      "Sorry, I was asleep on the stapler.",
      "She only settles if I walk about. Was I like this?",
      "To the window and back, all night. Well, that explains it.",
    ],
    sky: "Rain. Or I'm so tired it looks like rain.",
  },
  Call {
    name: "The Hat Suits You",
    weather: :wind,
    lines: [
      "Last one on Thursday, and then you're done.",
      "It'll grow back. Till then the hat suits you.",
      "Yes, the green one. Don't go on.",
    ],
    sky: "Fresh and breezy. It's blowing the winter out.",
  },
  Call {
    name: "Say That Again",
    weather: :sun,
    lines: [
      "Say that again. Slowly.",
      "Shrunk. He used the word shrunk?",
      "That noise? That's all of Accounts cheering.",
    ],
    sky: "Blue from one side to the other.",
  },
  Call {
    name: "Sand in Everything",
    weather: :heat,
    lines: [
      "We got home at nine. There's sand in everything.",
      "You, holding her feet in the waves. It's on my desk.",
      "It was, wasn't it? It was a perfect day.",
    ],
    sky: "Hot again. I could do with a lot more of these.",
  },
  Call {
    name: "She's Got Your Frown",
    weather: :showers,
    lines: [
      "She's pulling herself up on the furniture.",
      "She's got your frown. She does it at my cooking.",
      "You sound puffed. Were you in the garden?",
    ],
    sky: "There's a rainbow over the gasworks. It's going already.",
  },
  Call {
    name: "How Long Have You Known",
    weather: :storm,
    lines: [
      "Leonard rang me. Don't be cross with him.",
      "How long have you known?",
      "Since before the beach. Oh, Mum.",
    ],
    sky: "I don't want to do the weather. All right. It's black.",
  },
  Call {
    name: "Bed by the Window",
    weather: :frost,
    lines: [
      "We'll bring it downstairs on Saturday.",
      "You can have the bed by the window, facing the pier.",
      "Then you can check my forecasts.",
    ],
    sky: "Frost. Five people have been over to tell me.",
  },
  Call {
    name: "I'll Just Talk",
    weather: :snow,
    lines: [
      "You don't have to say anything. I'll just talk.",
      "Iris has a new word. It's cloud, or possibly Claude.",
      "Is she asleep, Leonard? Hold it by her ear anyway.",
    ],
    sky: "Snow, Mum. Very soft. It isn't settling.",
  },
  Call {
    name: "With You by Four",
    weather: :cloud,
    lines: [
      "The nurse rang. I've got my coat on.",
      "There's a train at ten past one.",
      "I'll be with you by four. You wait for me.",
    ],
    sky: "It's brightening, Mum. I'm bringing it with me.",
  },
  Call {
    name: "After the Tone",
    weather: :rain,
    lines: [
      "It's me. You said to speak after the tone.",
      "I know. I'd dialled before I thought.",
      "The whole slow lane came. We all wore green hats.",
    ],
    sky: "It's raining. You'd want to get the washing in.",
  },
  Call {
    name: "We'll Have the Cat",
    weather: :sun,
    lines: [
      "Leonard, it's Martin. No, nothing's wrong. It's just lunchtime.",
      "Of course we'll have the cat.",
      "And you're coming on Sunday. Did you eat?",
    ],
    sky: "Sunny here. Good day for the sea, if you felt like it.",
  },
  Call {
    name: "You Wrote It All Down",
    weather: :showers,
    lines: [
      "It's me. We cleared the kitchen, and I found the calendars.",
      "You wrote it all down. Every day. ‘Fog. He sounds happy.’",
      "‘Rain. Tired, won't say so.’ It was never the weather, was it?",
    ],
    sky: "Sun and showers. Put me down as the same.",
  },
  Call {
    name: "No, I'll Hang Up",
    weather: :wind,
    lines: [
      "They're cutting your line off tomorrow.",
      "Dad's geranium has got eleven flowers. I do talk to it.",
      "Go on, then. No. No, I'll hang up.",
    ],
    sky: "Wind from the west, heading your way. Bye, Mum.",
  },
  Call {
    name: "They Still Tell Me",
    weather: :fog,
    lines: [
      "Anita? It's me. I know you're only six desks away.",
      "They still tell me. Gordon came up two floors to say fog.",
      "I just don't know who to pass it on to.",
    ],
    sky: "It's lifting a bit. Is she old enough for the phone?",
  },
  Call {
    name: "Hello, It's Daddy",
    weather: :snow,
    lines: [
      "Hello, it's Daddy. No, hold it by your ear.",
      "Did you eat? Toast isn't a dinner, Iris.",
      "Now go to the window. I'll go to mine.",
    ],
    sky: "What's it doing? That's right. It's doing that here too.",
  },
]
