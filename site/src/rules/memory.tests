import ./calendar { in_words, last_day }
import ./grid { Point }
import ./office { Office, office_after_calls }
import ./stretch_calls

test "an aside has the weather, and the words for it, that it always had" {
  (number, day, weather, sky) = each(
    (0, 4, Weather.showers, "On and off. I'd risk the towels."),
    (1, 4, Weather.wind, "A good drying wind."),
    (0, 6, Weather.cloud, "Muggy. It can't make up its mind."),
    (1, 6, Weather.sun, "Lovely. Take your chair outside."),
    (0, 8, Weather.rain, "That fine rain that gets you wet."),
    (1, 8, Weather.wind, "Gusty. The leaves are coming your way."),
    (0, 10, Weather.cloud, "It's hardly got light."),
    (1, 10, Weather.frost, "Bright and bitter. Put the fire on."),
  )
  call = recall(:aside(number, day)).call
  expect call.weather == weather and call.sky == sky
}

test "a date has the weather of any call that's already from it" {
  for day in 0..=last_day {
    for topic in List.filled_by(30, number => Topic.aside(number, day)) + [Topic.story(day)] {
      expect weather_on(recall(topic).date) == recall(topic).call.weather
    }
  }
}

test "every date's weather suits its season" {
  for date in date_of(0).through(date_of(last_day)) {
    if weather_on(date) is :snow | :frost { expect date.month is 12 | 1 | 2 }
    if weather_on(date) == :heat { expect date.month is 6..=8 }
  }
}

test "no two stations have the same name, however many there are" {
  talks =
    small_talk.Kind.all.flat_map(kind => List.filled_by(300, i => small_talk.numbered(kind, i)))
  calls = story.calls + stretch_calls.calls
  expect Set.of(talks.map(it => it.name) + calls.map(it => it.name)).size == 1280
}

test "an aside is from a working day between two of the story's" {
  (number, day) = (each(0..12), each(1, 20))
  date = recall(:aside(number, day)).date
  expect date_of(day - 1) < date < date_of(day) and date.weekday() <= 5
}

// Thirty asides go through each of the six weeks on each of the five weekdays.
test "a call that would fall on a holiday is from the day after it, and no other moves" {
  (number, day) = (each(0..30), each(1..=last_day))
  monday = Date { year: 1994, month: 10, day: 3 }.plus_days(7 * (7 * day - 1 - number % 6))
  usual = monday?.plus_days(number % 5) else panic("the date is off the calendar")
  expected = "{usual}".replace("-12-25", "-12-27").replace("-12-26", "-12-27")
  expect "{recall(:aside(number, day)).date}" == expected.replace("-01-01", "-01-02")
}

// The date and the weather of each station that a visitor has added, oldest first.
fn dates_of_additions(office: Office) -> List<Text> {
  added = office.cubicles.filter(it => not it.is_in_story()).filter_map(it => it.station)
  added.map(it => recall(it.topic)).map(it => "{in_words(it.date)} · {it.call.weather.label}")
}

test "six stations that are added on the first day are dated by their places, and stay so" {
  var office = office_after_calls(1)
  for (x, y) in [(41, 11), (51, 7), (47, 14), (50, 20), (42, 21), (42, 27)] {
    _ = office.add_cubicle(Point(x, y))
  }

  for _ in 0..each(0, last_day) { office.next_morning() }
  expect dates_of_additions(office) == [
    "Friday 16 December 1994 · Frost",
    "Wednesday 29 December 1999 · Snow",
    "Thursday 29 December 1994 · Frost",
    "Thursday 17 September 1998 · Windy",
    "Monday 6 February 1995 · Cloudy",
    "Monday 7 September 1998 · Rain",
  ]
}

test "the day on which a station is added makes no difference to its date" {
  var office = office_after_calls(2)
  expect office.add_cubicle(Point(51, 7))?.station?.name == "What Lunchtime's For"
  expect office.add_cubicle(Point(47, 16))?.station?.name == "Get the Small One"
  expect dates_of_additions(office)
    == ["Wednesday 29 December 1999 · Snow", "Friday 16 December 1994 · Frost"]
}
