import json
import test_tabs { TestColor, css, wait }
import ./helpers { color_of, names, open_office, open_saved }
import ./rules/office { office_after_calls, office_on }
import ./rules/story

with test_tabs

test "a call that's asked for in one window isn't cut short by the night in another" {
  set_time_limit(120s)
  (tab, _) = (open_office(), open_office())
  wait(16s)
  tab.click("Next call")
  wait(4s)
  expect tab.texts(css(".today > *")) == ["Thursday 24 November 1994", "Lunchtime call"]
}

test "whichever day another window moves to, this one has all of its call" {
  set_time_limit(240s)
  tab = open_saved(json.encode(office_after_calls(3)))
  wait(12s)
  expect tab.is_visible("Night service")
  (number, date) = each((0, "Monday 3 October 1994"), (3, "Friday 3 March 1995"))
  newer = each(office_on(number), office_after_calls(number + 1))
  tab.store(:local, "office", json.encode(newer))
  wait(8s)
  expect tab.texts(css(".today > *")) == [date, "Lunchtime call"]
}

test "the last day doesn't end, and the whole line can then be read from the top" {
  set_time_limit(120s)
  tab = open_saved(json.encode(office_on(last_day)))
  tab.click("Express")
  wait(4s)
  expect tab.texts(css(".today > *")) == ["Wednesday 29 December 1999", "End of the line"]
  expect names(tab) == story.calls.map(call => call.name) and tab.count(css(".to-come")) == 0

  // Anita, in purple, has stopped at the window.
  expect color_of(tab, 31.5, 3.8) == TestColor { r: 155, g: 58, b: 150, a: 255 }
  for name in ["Hello, It's Me", "Did You Eat"] {
    tab.click("Read down the line")
    expect tab.texts(css(".call h2")) == [name]
  }
}
