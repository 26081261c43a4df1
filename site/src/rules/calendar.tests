pub fn on(date: Str) -> Date { Date.parse(date) else panic("that isn't a date") }

test "a date between two others is the middle working day, or the earlier of two" {
  (earlier, later, middle) = each(
    ("1994-11-24", "1995-01-10", "1994-12-16"),  // The sixteenth of 31.
    ("1994-12-16", "1995-01-10", "1994-12-29"),  // Boxing Day is a Monday.
    ("1995-03-06", "1995-03-09", "1995-03-07"),
    ("1995-03-02", "1995-03-06", "1995-03-03"),
    ("1995-12-22", "1995-12-28", "1995-12-27"),
    ("1995-12-29", "1996-01-03", "1996-01-02"),
  )
  expect midway(on(earlier), on(later)) == on(middle)
}

test "a date between two that have no working day between them is the earlier one" {
  (earlier, later) = each(
    ("1995-12-22", "1995-12-27"),
    ("1995-12-29", "1996-01-02"),
    ("1995-03-03", "1995-03-06"),
    ("1995-03-06", "1995-03-07"),
    ("1999-12-29", "1999-12-29"),
  )
  expect midway(on(earlier), on(later)) == on(earlier)
}

test "every date belongs to the last of the story's days that it has reached" {
  for date in date_of(0).through(date_of(last_day)) {
    day = day_reached_by(date)
    expect date_of(day) <= date < date_of(day + 1)
  }
}
