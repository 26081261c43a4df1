// The call that a station recalls.
import time { Date }
import ./calendar {
  Season, Weather, date_of, day_reached_by, past_holidays, season_of, week_of, weekday_in,
}
import ./cubicle { Topic }
import ./small_talk
import ./story { Call }
import ./stretch_calls

pub data Memory { date: Date, call: Call }

pub fn recall(topic: Topic) -> Memory {
  match topic {
    :story(day) => Memory { date: date_of(day), call: story.calls[day] }
    :stretch_call(date) => {
      written = stretch_calls.calls[day_reached_by(date)]
      Memory { date, call: Call { ..written, weather: weather_on(date) } }
    }
    :small_talk(number, date) =>
      recall_small_talk(small_talk.kind_on(day_reached_by(date)), number, date, weather_on(date))
    :aside(number, day) => recall_aside(number, day)
  }
}

// An aside is from one of the six weeks before its day, which the page doesn't show. His first day
// has none before it, so its asides are from that same wet Monday.
fn recall_aside(number: Size, day: Int) -> Memory {
  weekday = if day == 0 { date_of(0) } else { weekday_in(7 * day - 1 - number % 6, number) }
  date = past_holidays(weekday)
  weather = ordinary_weather(season_of(date.month), day == 0 or number % 2 == 0)
  recall_small_talk(:everyday, number, date, weather)
}

fn recall_small_talk(kind: small_talk.Kind, number: Size, date: Date, weather: Weather) -> Memory {
  talk = small_talk.numbered(kind, number)
  sky = small_talk.sky(kind, weather, season_of(date.month))
  Memory { date, call: Call { name: talk.name, weather, lines: talk.lines, sky } }
}

// Between the story's days, the weeks are dull and bright by turns, just as they are for an aside.
pub fn weather_on(date: Date) -> Weather {
  day = day_reached_by(date)
  if date == date_of(day) { return story.calls[day].weather }
  ordinary_weather(season_of(date.month), week_of(date) % 7 % 2 == 0)
}

table ordinary_weather(season: Season, is_dull: Bool) -> Weather {
  :spring | true  => :showers
  :spring | false => :wind
  :summer | true  => :cloud
  :summer | false => :sun
  :autumn | true  => :rain
  :autumn | false => :wind
  :winter | true  => :cloud
  :winter | false => :frost
}
