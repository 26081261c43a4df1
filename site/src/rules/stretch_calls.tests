import ./calendar { date_of, last_day, midway }
import ./memory { weather_on }
import ./small_talk
import ./story { says }

expect calls.size == last_day + 1

test "each call is named for something that he says, and is written for its date's weather" {
  for stretch, call in calls {
    expect call.lines.size >= 2 and says(call.lines, call.name) and not call.sky.is_blank()
    date = midway(date_of(stretch), date_of(min(stretch + 1, last_day)))
    expect call.weather == weather_on(date)
  }
}

// Each of these comes into the story with the call that has this number.
const news: List<(Text, Int)> = [
  ("shed", 2), ("cat", 4), ("gerald", 4), ("anita", 5), ("stapler", 5), ("geranium", 6),
  ("swimmer", 10), ("gordon", 11), ("width", 11), ("leonard", 12), ("dot", 14), ("buoy", 14),
  ("hat", 17), ("comet", 18), ("wife", 18), ("baby", 20), ("knit", 20),
  ("lisbon", 21), ("tests", 22), ("iris", 24), ("beach", 28), ("nurse", 33), ("calendar", 36),
  ("daddy", 39),
]

fn mentions(text: Str, word: Str) -> Bool {
  text.lower_ascii()
    .split(' ')
    .list()
    .any(it => [".", ",", "?", "!", "'s", ""].any(end => it == "{word}{end}"))
}

test "no call speaks of anyone or anything that the story hasn't come to" {
  for (word, first_call) in news {
    for call in calls[..first_call] {
      expect not mentions((call.lines + [call.sky]).join(" "), word)
    }
  }

  expect mentions(calls[8].sky, "anita") and mentions(calls[24].lines[0], "cardigan")
}

test "no name gives the story's news away, since it can be on the map from the first day" {
  kinds = [small_talk.Kind.last_winter, :unanswered, :to_iris]
  talks = kinds.flat_map(kind => List.filled_by(6, number => small_talk.numbered(kind, number)))
  for name in calls.map(it => it.name) + talks.map(it => it.name) {
    expect not news.any(((word, _)) => mentions(name, word))
  }
}
