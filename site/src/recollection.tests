import json
import test_tabs { BrowserTab, TestColor, css, wait }
import ./helpers {
  click_floor, color_of, desktop, make_calls, messages, names, open_office, open_paused, open_saved,
  phone, saved_office,
}
import ./rules/calendar { last_day }
import ./rules/grid { Point }
import ./rules/office { Office, office_after_calls, office_on }
import ./samples { busy_office, christmas_office, first_day_office }

with test_tabs

test "the first call comes by itself at lunchtime" {
  tab = open_office()
  expect tab.is_visible("Nearly lunchtime") and tab.is_visible("40 calls to come")
  wait(5s)
  expect tab.texts(css(".call h2, .name")) == ["Hello, It's Me", "Hello, It's Me"]
  expect tab.is_visible("39 calls to come")
}

test "the stations are listed down the line, and each recalls its own call" {
  tab = open_paused(calls: 4)
  expect names(tab) == ["Hello, It's Me", "Did You Eat", "Mind the Ice", "No You Hang Up"]
  expect tab.texts(css("li small")) == ["Oct 1994", "Nov 1994", "Jan 1995", "Mar 1995"]
  tab.click(css("li button", showing: "Mind the Ice"))
  expect tab.texts(css(".call h2, .call p")) == [
    "Mind the Ice",
    "Tuesday 10 January 1995 · Frost",
    "If you must go to the post box, mind the ice.",
    "The salt's in the shed, where Dad kept it.",
    "No. I know you haven't been in there. Use the table salt.",
    "Hard frost. Every roof's been sugared.",
  ]
}

test "the arrows go along the line, and stop at its ends" {
  tab = open_paused(calls: 2)
  expect tab.is_disabled("Next station")
  tab.click("Previous station")
  expect tab.texts(css(".call h2")) == ["Hello, It's Me"] and tab.is_disabled("Previous station")
  tab.click("Next station")
  expect tab.texts(css(".call h2")) == ["Did You Eat"]
}

test "while a call is recalled, the window shows its season and today waits" {
  set_time_limit(120s)
  tab = open_paused(calls: 6)
  tab.click("Play")
  tab.click(css("li button", showing: "Hello, It's Me"))
  wait(12s)
  leaves = color_of(tab, 35.4, -8.6)
  expect leaves.r > leaves.g and tab.is_visible("Held while you remember")
  tab.press("escape")
  wait(12s)
  expect tab.texts(css(".call h2")) == ["Just a Colleague"] and tab.is_visible("Night service")
}

test "Play and Next call both come back to today" {
  tab = open_paused(calls: 2)
  for button in ["Play", "Next call"] {
    tab.click("Previous station")
    expect tab.is_visible("Back to today")
    tab.click(button)
    expect not tab.is_visible("Back to today")
  }
}

test "on a phone, choosing a station far down the list brings its call into sight" {
  set_time_limit(120s)
  tab = open_paused(calls: 9, size: phone)
  tab.click(css("li button", showing: "Anita Says Fog"))
  wait(1s)
  (heading, panel) = (tab.bounding_box(css(".call h2")), tab.bounding_box(css(".panel")))
  expect panel.y <= heading.y < 700.0
}

test "stations that an earlier version added on the first day still recall that day" {
  set_time_limit(120s)
  tab = open_saved(first_day_office)
  for (platform, name) in [
    ("43-11", "Hang On, I'm Snagged"), ("53-5", "Is That the Kettle"),
    ("47-17", "Cheese and Pickle"), ("49-25", "Seven Letters"), ("43-24", "I've Got a Coat"),
    ("44-30", "Which Maureen"),
  ] {
    tab.click(css("#stop-{platform} button"))
    expect tab.texts(css(".call h2, .call .date")) == [name, "Monday 3 October 1994 · Rain"]
  }

  tab.click(css("li button", showing: "Is That the Kettle"))
  expect tab.texts(css(".call blockquote p")) == [
    "Is that the kettle? Go and see to it.",
    "No, I'll hold. I like listening to the kitchen.",
    "That fine rain that gets you wet.",
  ]
}

fn layout(office: Office) -> (List<(Point, Point?)>, List<Point>, List<Point>) {
  (office.cubicles.map(it => (it.center, it.platform())), office.way, office.cord)
}

test "clicks put cubicles and bends just where an earlier version did" {
  set_time_limit(240s)
  tab = open_paused(calls: 18, size: desktop)
  click_floor(tab, 50.0, 6.0)
  click_floor(tab, 50.0, 14.0)
  click_floor(tab, 32.0, 49.0)

  // These are added through the office, since a click on (73, 14) would touch a station.
  var office = saved_office(tab)
  for (x, y) in [(49, 11), (58, 16), (69, 13), (73, 14), (81, 15), (75, 28)] {
    _ = office.add_cubicle(Point(x, y))
  }

  expect layout(office) == layout(json.decode<Office>(christmas_office))
}

test "the Christmas office's stations keep their names and places, and aren't from a holiday" {
  set_time_limit(120s)
  tab = open_saved(christmas_office)
  for (platform, name, date) in [
    ("52-6", "Hang On, I'm Snagged", "Monday 6 January 1997 · Cloudy"),
    ("50-16", "Is That the Kettle", "Tuesday 31 December 1996 · Frost"),
    ("37-51", "Cheese and Pickle", "Friday 27 December 1996 · Cloudy"),
    ("47-12", "Seven Letters", "Thursday 19 December 1996 · Frost"),
    ("64-16", "I've Got a Coat", "Friday 13 December 1996 · Cloudy"),
    ("73-14", "Which Maureen", "Monday 2 December 1996 · Frost"),
    ("78-15", "Press the Other One", "Tuesday 7 January 1997 · Cloudy"),
    ("86-22", "Still Here", "Thursday 2 January 1997 · Frost"),
    ("73-25", "It's Only a Sniff", "Friday 27 December 1996 · Cloudy"),
  ] {
    tab.click(css("#stop-{platform} button"))
    expect tab.texts(css(".call h2, .call .date")) == [name, date]
  }
}

fn read_next(tab: BrowserTab) -> Text {
  tab.click("Read down the line")
  tab.texts(css(".call h2"))[0]
}

test "Read down the line begins at the top, even with a station of yours at the end" {
  set_time_limit(240s)
  tab = open_paused(saved: json.encode(office_after_calls(40)), size: desktop)
  click_floor(tab, 51.0, 9.0)
  expect messages(tab) == ["New station: What Lunchtime's For"]
  shown = List.filled_by(43, _ => read_next(tab))
  expect shown[0] == "Hello, It's Me"
  expect shown[39..]
    == ["Hello, It's Daddy", "What Lunchtime's For", "Hello, It's Me", "Did You Eat"]
  tab.click("Back to today")
  expect read_next(tab) == "Hello, It's Me"
}

test "whatever has been built, Read down the line goes through the list, and then starts over" {
  set_time_limit(240s)
  var office = each(office_on(0), json.decode<Office>(busy_office))
  while office.day < last_day { office.next_morning() }
  office.ring()
  for point in [office.cord[4], Point(51, 9)] { _ = office.add_cubicle(point) }
  tab = open_paused(saved: json.encode(office))
  listed = names(tab)
  expect listed.last() != "Hello, It's Daddy"
  expect List.filled_by(listed.size + 2, _ => read_next(tab)) == listed + listed[..2]

  // It starts over however the recollection ends.
  tab.press("escape")
  expect read_next(tab) == listed[0]
}

test "Mum's swimming badge is on the wall from A Whole Width, but not for an earlier call" {
  set_time_limit(120s)
  blue = TestColor { r: 63, g: 134, b: 214, a: 255 }
  tab = open_paused(calls: 11, size: desktop)
  bare_wall = color_of(tab, 71.0, -11.8)
  make_calls(tab, 1)
  wait(3s)
  expect tab.texts(css(".call h2")) == ["A Whole Width"]
  expect color_of(tab, 71.0, -11.8) == blue and bare_wall != blue
  tab.click(css("li button", showing: "Mind the Ice"))
  wait(1s)
  expect color_of(tab, 71.0, -11.8) == bare_wall
  tab.click("Back to today")
  wait(1s)
  expect color_of(tab, 71.0, -11.8) == blue
}
