// The page shows one working day from every seven weeks, so its forty days cover five years.
import time { Date }
import zone

pub const last_day = 39

pub type Day = Int where 0 <= it <= last_day
pub type Season = spring | summer | autumn | winter

pub table Weather | label: Str {
  sun             | "Sunny"
  heat            | "Baking"
  cloud           | "Cloudy"
  wind            | "Windy"
  showers         | "Showers"
  rain            | "Rain"
  storm           | "Thunder"
  fog             | "Fog"
  frost           | "Frost"
  snow            | "Snow"
}

const first_monday = Date { year: 1994, month: 10, day: 3 }

pub fn date_of(day: Int) -> Date { weekday_in(7 * day, 3 * day) }

// A working day in a week, where week 0 is the story's first. Any number will choose one.
pub fn weekday_in(week: Int, choice: Int) -> Date {
  claim result.day_number() == first_monday.day_number() + 7 * week + choice.floor_mod(5)

  first_monday.plus_days(7 * week + choice.floor_mod(5)) else panic("the date is off the calendar")
}

// The office is shut on Christmas Day, Boxing Day and New Year's Day, so those give the day after.
pub fn past_holidays(date: Date) -> Date {
  claim date.day_number() <= result.day_number() <= date.day_number() + 2

  match (date.month, date.day) {
    (12, 25) | (12, 26) => date.with_day(27)
    (1, 1) => date.with_day(2)
    else => date
  }
}

pub fn in_words(date: Date) -> Text { zone.format("%A %-d %B %Y", date.start_of_day()) }

pub table season_of(month: Int) -> Season {
  3..=5  => :spring
  6..=8  => :summer
  9..=11 => :autumn
  else   => :winter
}
