import ./calendar { date_of, last_day, season_of }

expect calls.size == last_day + 1
expect Set.of(calls.map(call => call.name)).size == calls.size
expect calls[1..4].map(call => call.name) == ["Did You Eat", "Mind the Ice", "No You Hang Up"]
expect "{date_of(0)} {date_of(24)} {date_of(last_day)}" == "1994-10-03 1997-12-24 1999-12-29"

// Whether he says a name, leaving aside its capitals and commas.
pub fn says(lines: [Text], name: Str) -> Bool {
  lines.any(line => plain(line).contains(plain(name)))
}

fn plain(words: Str) -> Text { words.lower_ascii().replace(",", "") }

test "each station is named for something that he says, on a working day" {
  for day, call in calls {
    expect says(call.lines, call.name)
    expect date_of(day).weekday() <= 5
  }
}

test "the weather suits the season" {
  for day, call in calls {
    season = season_of(date_of(day).month)
    if call.weather is :snow | :frost { expect season == :winter }
    if call.weather == :heat { expect season == :summer }
  }
}
