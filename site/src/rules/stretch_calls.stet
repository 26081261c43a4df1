// A call for each stretch of the line, which goes to the first station that a visitor builds there.
// It follows from the story so far, and knows nothing of what's later. Its name may be on the map
// years early, so it gives nothing away.
//
// That station is always midway between two of the story's, so each call is written for one date,
// and for that date's weather.
import ./story { Call }

pub const calls: List<Call> = [
  // After Hello, It's Me.
  Call {
    name: "Besides Me",
    weather: :wind,
    lines: [
      "No, nobody yet. I said good morning to the radiator.",
      "Who have you talked to this week? Besides me.",
      "The speaking clock doesn't count, Mum.",
    ],
    sky: "Windy. Somebody's leaves are going past.",
  },
  // After Did You Eat.
  Call {
    name: "Get the Small One",
    weather: :frost,
    lines: [
      "We don't need a turkey, for two. We could have a chop.",
      "All right, a turkey. Get the small one.",
      "I suppose I'll carve. I've watched it done often enough.",
    ],
    sky: "Frost on the inside of the glass. I've drawn you a robin.",
  },
  // After Mind the Ice.
  Call {
    name: "Out of Salt",
    weather: :cloud,
    lines: [
      "How can you be out of salt? I brought you three drums.",
      "The whole path? And next door's?",
      "I wasn't going to mention the shed. I'll bring four.",
    ],
    sky: "Grey, but milder. You can go back to seasoning things.",
  },
  // After No You Hang Up.
  Call {
    name: "An Hour Out",
    weather: :showers,
    lines: [
      "I'm not early. You're an hour out. They went forward.",
      "No, of course. He always did the clocks.",
      "Leave the big one on his time, then. I'll allow for it.",
    ],
    sky: "Showers. With you by four, or three by the big clock.",
  },
  // After Whose Cat.
  Call {
    name: "Not on the Bed",
    weather: :wind,
    lines: [
      "I thought we'd said not on the bed.",
      "You've poached him a haddock? And what did you have?",
      "The other half. Well. That's a dinner.",
    ],
    sky: "Getting up a bit. Call Gerald in, and let next door wonder.",
  },
  // After Just a Colleague.
  Call {
    name: "I'm Still Using It",
    weather: :sun,
    lines: [
      "No, I haven't given it back. I'm still using it.",
      "Some things take a lot of stapling.",
      "How would I know what colour? Brown. Darker round the edge.",
    ],
    sky: "Glorious. Accounts are eating on the grass. I happened to see.",
  },
  // After You Went in the Shed.
  Call {
    name: "Use the Bathwater",
    weather: :sun,
    lines: [
      "There's a hosepipe ban, so use the bathwater.",
      "You've taken a chair in there? Into the shed?",
      "Creosote and mints. Yes. That's him exactly.",
    ],
    sky: "Still no rain. Tell the geranium I'm doing my best.",
  },
  // After It Came in the Post.
  Call {
    name: "Two Leaves",
    weather: :rain,
    lines: [
      "Two leaves. I'm not making a fuss, I'm just telling you.",
      "No, I haven't said a word to it. It may have overheard.",
      "Do you want the sock back? Only it's one of Dad's.",
    ],
    sky: "Rain. It's leaning on the glass to get a better look.",
  },
  // After Anita Says Fog.
  Call {
    name: "It Was Only Soup",
    weather: :rain,
    lines: [
      "I'm late because I had lunch. With a person.",
      "It was only soup, Mum.",
      "I don't know what kind. I never got round to it.",
    ],
    sky: "Anita says rain. We had the one umbrella.",
  },
  // After Lay Another Place.
  Call {
    name: "The Good Plates",
    weather: :cloud,
    lines: [
      "She liked you. I didn't know we still had the good plates.",
      "You needn't have got the album out. Not the donkey.",
      "What were you two laughing at, for an hour, over six dishes?",
    ],
    sky: "Grey. The snow's gone, but it was nice having it.",
  },
  // After At Your Age.
  Call {
    name: "Up to Your Chin",
    weather: :wind,
    lines: [
      "How far in did you get? Up to your chin!",
      "Everybody holds the side, Mum. It's what it's for.",
      "If the teacher says bubbles are a skill, they're a skill.",
    ],
    sky: "Bitter wind. Dry your hair. I've waited years to say that.",
  },
  // After A Whole Width.
  Call {
    name: "One Thing at a Time",
    weather: :wind,
    lines: [
      "Your badge is up on the wall. People stop and read it.",
      "Gordon wants to know when you're doing the Channel.",
      "I said one thing at a time. Mum? That was a joke.",
    ],
    sky: "Gusty. Too choppy for France.",
  },
  // After Who's Leonard.
  Call {
    name: "I Heard Two Cups",
    weather: :cloud,
    lines: [
      "Have you got someone there? I heard two cups.",
      "He's come to look at the gutter. That's his third look.",
      "I'm not being anything. I was going to do that gutter.",
    ],
    sky: "Close and heavy. No, I mean the weather.",
  },
  // After I Didn't Mean It.
  Call {
    name: "He Took the Stool",
    weather: :cloud,
    lines: [
      "Thank you for Sunday. He carves very nicely.",
      "He took the stool, did you notice? He left the chair for me.",
      "I couldn't either. I was glad when the cat did.",
    ],
    sky: "Cloudy, but you can breathe in it.",
  },
  // After In the Actual Sea.
  Call {
    name: "I'm Not Fussing",
    weather: :wind,
    lines: [
      "Every morning? It's September, Mum.",
      "I'm not fussing. I just happen to own a tide table.",
      "Is this what it was like when I got the bike?",
    ],
    sky: "Freshening. Stay this side of the buoy.",
  },
  // After Gran's Ring.
  Call {
    name: "Still in My Pocket",
    weather: :wind,
    lines: [
      "No. It's still in my pocket.",
      "I nearly did on Tuesday, but a man wanted the table.",
      "How did Dad do it? You never told me it was in a queue.",
    ],
    sky: "Wild. I'm waiting for it to settle. Yes, I heard myself.",
  },
  // After She Said Yes.
  Call {
    name: "Have a Pencil Ready",
    weather: :frost,
    lines: [
      "I've had a card from your chiropodist. Who haven't you told?",
      "It fits. She keeps pointing at things with that hand.",
      "Her mother's ringing you tonight. Have a pencil ready.",
    ],
    sky: "Frost. It's all sparkling. Has it always done that?",
  },
  // After Not the Green Hat.
  Call {
    name: "One Over",
    weather: :cloud,
    lines: [
      "We've been doing the seating, and I keep coming out one over.",
      "I've checked it three times. I keep putting Dad in.",
      "In my buttonhole? Would it have a flower to spare by then?",
    ],
    sky: "Dull. Good. Let it get it out of its system.",
  },
  // After Look Left of the Pier.
  Call {
    name: "You're on Page Two",
    weather: :showers,
    lines: [
      "Five days to go, and the comet's staying on for it.",
      "I've done the speech. You're on page two. And three.",
      "Of course I'll still ring. Who did you think I'd tell?",
    ],
    sky: "Showers. I've asked everyone, and they all say fine by Saturday.",
  },
  // After You Danced.
  Call {
    name: "Three Toasters",
    weather: :wind,
    lines: [
      "We're doing the thank-you letters. We got three toasters.",
      "No, you can't have one. I know what you'd do with it.",
      "I said ‘my wife’ to the gas board. Then I rang them back.",
    ],
    sky: "A good blow. We've got the washing out. We, Mum.",
  },
  // After Start Knitting.
  Call {
    name: "That's Enough Yellow",
    weather: :sun,
    lines: [
      "The parcel came. That's enough yellow. It's only got two feet.",
      "We saw it on the screen. It waved, or else it had hiccups.",
      "You can tell next door now. Try to make it sound like news.",
    ],
    sky: "Sunny. Anita's gone off it, along with coffee.",
  },
  // After Now You Tell Me.
  Call {
    name: "You Beat the Postcard",
    weather: :sun,
    lines: [
      "You beat the postcard home. Is the cat speaking to you yet?",
      "Thirty-six photos, and Leonard's thumb saw all the sights.",
      "What's that rustling? Have you got the atlas out?",
    ],
    sky: "Sunny. I used to think that this was blue.",
  },
  // After What Sort of Tests.
  Call {
    name: "The Second Post",
    weather: :rain,
    lines: [
      "Anything? No. Well, there's still the second post.",
      "If it was bad they'd have rung. That's what I've decided.",
      "The baby kicked a biscuit off Anita. There. That's better.",
    ],
    sky: "Rain. It's just sitting there, not saying.",
  },
  // After Read Me the Letter.
  Call {
    name: "Bring the Flask",
    weather: :cloud,
    lines: [
      "I'll be outside at nine on Thursday. Bring the flask.",
      "Everything tastes of spoons? Then have toast. Yes, I said it.",
      "You can knit while it drips. You've got till January.",
    ],
    sky: "Dark by three. But it's only three weeks till it turns.",
  },
  // After She's Early.
  Call {
    name: "Rolled Up Twice",
    weather: :cloud,
    lines: [
      "She's in your cardigan, with the sleeves rolled up twice.",
      "You weren't too tired to hold her. You both just dropped off.",
      "I stood there an hour. Two Irises, and the one snore.",
    ],
    sky: "Grey. I held her up to it this morning, and she sneezed.",
  },
  // After Was I Like This.
  Call {
    name: "Ring Me at Three",
    weather: :wind,
    lines: [
      "You're awake then as well? Is it the tablets?",
      "So ring me at three. I'm only walking up and down.",
      "What was it you used to sing? Slower. I'm putting it on my hand.",
    ],
    sky: "Blowing hard. It was worse in the night, but you know that.",
  },
  // After The Hat Suits You.
  Call {
    name: "Like a Peach",
    weather: :wind,
    lines: [
      "I didn't know what to do with Thursday. I came to work.",
      "It's coming through? Like a peach? You're level with Iris.",
      "So now we wait. No, I'm no good at it either.",
    ],
    sky: "Mild and blowy. Hold on to the hat.",
  },
  // After Say That Again.
  Call {
    name: "They Kept Your Peg",
    weather: :cloud,
    lines: [
      "You went back! And they kept your peg?",
      "Half a width is plenty. The other half isn't going anywhere.",
      "I've got no list of questions. Isn't it odd? What's for tea?",
    ],
    sky: "Warm and grey, and nothing to report.",
  },
  // After Sand in Everything.
  Call {
    name: "We'll See",
    weather: :cloud,
    lines: [
      "I'm still finding it. There was sand in the stapler.",
      "I thought we might book the same hut for next year.",
      "What do you mean, we'll see? You said that about the drum kit.",
    ],
    sky: "A bit of a haze. There's plenty of summer left.",
  },
  // After She's Got Your Frown.
  Call {
    name: "Years of Jam",
    weather: :wind,
    lines: [
      "The box came. Fourteen jars! That's years of jam.",
      "Iris let go of the sofa, and stood there frowning till I clapped.",
      "You let it ring a good while today. No, I wasn't counting.",
    ],
    sky: "The wind's gone round. It's got autumn on its breath.",
  },
  // After How Long Have You Known.
  Call {
    name: "Using Up the Hour",
    weather: :wind,
    lines: [
      "I'm not cross. I was, but it was using up the hour.",
      "You wanted one day on the beach with nobody watching you.",
      "Well, you had it. But from now on I get the real forecast.",
    ],
    sky: "Rough, and set to get rougher. There. That's how it's done.",
  },
  // After Bed by the Window.
  Call {
    name: "I'll Carve",
    weather: :frost,
    lines: [
      "Iris is one today. We're bringing the candle for you to see.",
      "Dinner's round the bed tomorrow, on trays. I'll carve.",
      "You needn't eat any. You can just tell me I'm doing it wrong.",
    ],
    sky: "Frost, right to the coast. Have a look, and mark me out of ten.",
  },
  // After I'll Just Talk.
  Call {
    name: "Where Was I",
    weather: :cloud,
    lines: [
      "I'm doing you the walk to the pier. Where was I? The baths.",
      "It's all downhill from here, and you can smell the chips.",
      "What was that, Leonard? She said ‘coat’? Tell her I've got one.",
    ],
    sky: "Low cloud, very still. You're not missing anything.",
  },
  // After With You by Four.
  Call {
    name: "By the Word",
    weather: :showers,
    lines: [
      "Is that the Gazette? I'd like to put a notice in. It's my mother.",
      "Iris, like the flower. ‘At home, by the window.’",
      "Is it by the word? Then put ‘swimmer’. I'll pay the extra.",
    ],
    sky: "It's showery here. Sorry. You didn't ask.",
  },
  // After After the Tone.
  Call {
    name: "Nothing Urgent",
    weather: :wind,
    lines: [
      "It's me. Nothing urgent. I rang to hear you say you're out.",
      "You say ‘Is it on?’ at the start. I never used to wait for that.",
      "I had toast for dinner. I thought you'd like to catch me at it.",
    ],
    sky: "A good drying day. It seems a waste.",
  },
  // After We'll Have the Cat.
  Call {
    name: "Off the Wardrobe",
    weather: :sun,
    lines: [
      "Leonard? He's come down off the wardrobe, and he's eating.",
      "Iris tells him off all day long. You know who she sounds like.",
      "You went in? Right out to the buoy? Were her curtains open?",
    ],
    sky: "Sunny. It was like this a year ago, wasn't it?",
  },
  // After You Wrote It All Down.
  Call {
    name: "Fine, I Expect",
    weather: :sun,
    lines: [
      "It's me. I'm reading them in order. I've got to Dad's chair.",
      "The three days I didn't ring, you filled it in yourself.",
      "‘Fine, I expect.’ Three times. It wasn't, you know.",
    ],
    sky: "Sunny. I've bought a calendar. I put that down.",
  },
  // After No, I'll Hang Up.
  Call {
    name: "An Outside Line",
    weather: :rain,
    lines: [
      "Oh. Dot. No, I don't need an outside line.",
      "It gets to lunchtime, and my arm does it by itself.",
      "Could you leave me on for a minute? I don't mind the music.",
    ],
    sky: "It's raining, Dot. I know you know. You told me.",
  },
  // After They Still Tell Me.
  Call {
    name: "On a Banana",
    weather: :cloud,
    lines: [
      "Anita? Me again. Has she really been practising on a banana?",
      "Who does she ask for? Oh. And what do I say?",
      "No, don't rush her. I've hardly thought about it.",
    ],
    sky: "Heavy, and a bit yellow. It's working up to something.",
  },
  // After Hello, It's Daddy.
  Call {
    name: "What Lunchtime's For",
    weather: :snow,
    lines: [
      "Are you still there, Iris? I can hear you breathing.",
      "Yes, tomorrow as well. That's what lunchtime's for.",
      "Say bye-bye, then, and put it down. No, you hang up.",
    ],
    sky: "Big slow flakes. Go and have another look. I'll hold.",
  },
]
