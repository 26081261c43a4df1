import test_tabs { css, wait }
import ./helpers { color_of, open_after_calls, open_office }

with test_tabs

test "the first call comes by itself at lunchtime" {
  tab = open_office()
  expect tab.is_visible("Nearly lunchtime") and tab.is_visible("40 calls to come")
  wait(5s)
  expect tab.texts(css(".call h2, .name")) == ["Hello, It's Me", "Hello, It's Me"]
  expect tab.is_visible("39 calls to come")
}

test "the stations are listed down the line, and each recalls its own call" {
  tab = open_after_calls(4)
  expect tab.texts(css("li .name"))
    == ["Hello, It's Me", "Did You Eat", "Mind the Ice", "No You Hang Up"]
  expect tab.texts(css("li small")) == ["Oct 1994", "Nov 1994", "Jan 1995", "Mar 1995"]
  tab.click(css("li button", showing: "Mind the Ice"))
  expect tab.texts(css(".call h2, .call p")) == [
    "Mind the Ice",
    "Tuesday 10 January 1995 · Frost",
    "If you must go to the post box, mind the ice.",
    "The salt's in the shed, where Dad kept it.",
    "No. I know you haven't been in there. Use the table salt.",
    "Hard frost. Every roof's been sugared.",
  ]
}

test "the arrows go along the line, and stop at its ends" {
  tab = open_after_calls(2)
  expect tab.is_disabled("Next station")
  tab.click("Previous station")
  expect tab.texts(css(".call h2")) == ["Hello, It's Me"] and tab.is_disabled("Previous station")
  tab.click("Next station")
  expect tab.texts(css(".call h2")) == ["Did You Eat"]
}

test "while a call is recalled, the window shows its season and today waits" {
  set_time_limit(120s)
  tab = open_after_calls(6)
  tab.click("Play")
  tab.click(css("li button", showing: "Hello, It's Me"))
  wait(12s)
  leaves = color_of(tab, 5, 35.4, -8.6)
  expect leaves.r > leaves.g and tab.is_visible("Held while you remember")
  tab.press("escape")
  wait(12s)
  expect tab.texts(css(".call h2")) == ["Just a Colleague"] and tab.is_visible("Night service")
}

test "Play and Next call both come back to today" {
  tab = open_after_calls(2)
  for button in ["Play", "Next call"] {
    tab.click("Previous station")
    expect tab.is_visible("Back to today")
    tab.click(button)
    expect not tab.is_visible("Back to today")
  }
}

test "on a phone, choosing a station far down the list brings its call into sight" {
  set_time_limit(120s)
  tab = open_after_calls(9)
  tab.resize(390, 800)
  tab.click(css("li button", showing: "Anita Says Fog"))
  wait(1s)
  (heading, panel) = (tab.bounding_box(css(".call h2")), tab.bounding_box(css(".panel")))
  expect panel.y <= heading.y < 700.0
}
