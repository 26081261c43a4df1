// The page shows one working day from every seven weeks, so its forty days cover five years.
import time { Date, YearMonth }
import zone

pub const last_day = 39

pub type Day = Int where 0 <= it <= last_day

// A day in the story's five years on which he could ring from the office.
pub type WorkingDay = Date where date_of(0) <= it <= date_of(last_day) and is_working_day(it)

pub type Season = spring | summer | autumn | winter

pub table Weather | label: Str {
  sun             | "Sunny"
  heat            | "Baking"
  cloud           | "Cloudy"
  wind            | "Windy"
  showers         | "Showers"
  rain            | "Rain"
  storm           | "Thunder"
  fog             | "Fog"
  frost           | "Frost"
  snow            | "Snow"
}

const first_monday = Date { year: 1994, month: 10, day: 3 }

pub fn date_of(day: Int) -> Date { weekday_in(7 * day, 3 * day) }

// A working day in a week, where week 0 is the story's first. Any number will choose one.
pub fn weekday_in(week: Int, choice: Int) -> Date {
  claim result.day_number() == first_monday.day_number() + 7 * week + choice.floor_mod(5)

  first_monday.plus_days(7 * week + choice.floor_mod(5)) else panic("the date is off the calendar")
}

// The office is shut on Christmas Day, Boxing Day and New Year's Day, so those give the day after.
pub fn past_holidays(date: Date) -> Date {
  claim date.day_number() <= result.day_number() <= date.day_number() + 2

  match (date.month, date.day) {
    (12, 25) | (12, 26) => date.with_day(27)
    (1, 1) => date.with_day(2)
    else => date
  }
}

pub fn is_working_day(date: Date) -> Bool { date.weekday() <= 5 and past_holidays(date) == date }

// The middle one of the working days between two dates, or the earlier of two middle ones. If there
// are none, it's the first date.
pub fn midway(earlier: Date, later: Date) -> Date {
  between =
    earlier.through(later).filter(it => it != earlier and it != later and is_working_day(it))
  if between.is_empty() { earlier } else { between[(between.size - 1) / 2] }
}

// Which of the story's weeks a date is in.
pub fn week_of(date: Date) -> Int { (date.day_number() - first_monday.day_number()).floor_div(7) }

// The latest of the story's days that isn't after a date.
pub fn day_reached_by(date: Date) -> Day {
  require date_of(0) <= date <= date_of(last_day)

  day = week_of(date) / 7
  if date < date_of(day) { day - 1 } else { day }
}

pub fn in_words(date: Date) -> Text { zone.format("%A %-d %B %Y", date.start_of_day()) }

pub fn month_in_words(month: YearMonth) -> Text {
  zone.format("%B %Y", month.first_day().start_of_day())
}

pub fn month_in_brief(month: YearMonth) -> Text {
  zone.format("%b %Y", month.first_day().start_of_day())
}

pub table season_of(month: Int) -> Season {
  3..=5  => :spring
  6..=8  => :summer
  9..=11 => :autumn
  else   => :winter
}
