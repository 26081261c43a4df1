// Follows a visitor's stations from when they're built until they open.
import json
import test_tabs { BrowserTab, becomes_true, css, wait }
import time
import ./helpers {
  agree_to_start_again, click_floor, desktop, make_calls, messages, names, open_office, open_paused,
  open_saved, saved_office,
}
import ./rules/office { office_after_calls }
import ./rules/stretch { build }
import ./samples { snagged_office }

with test_tabs

fn rows(tab: BrowserTab) -> List<Text> { tab.texts(css(".diagram :is(.name, small, .to-come)")) }

fn openings(tab: BrowserTab) -> List<Text> {
  messages(tab).filter(message => not message.starts_with("New station: "))
}

// Touches a station in the list, and reads the card.
fn card_of(tab: BrowserTab, name: Str) -> List<Text> {
  tab.click(css("li button", showing: name))
  card = tab.texts(css(".call h2, .call p"))
  tab.click("Back to today")
  card
}

const small_one: List<Text> = [
  "Get the Small One",
  "Friday 16 December 1994 · Frost",
  "We don't need a turkey, for two. We could have a chop.",
  "All right, a turkey. Get the small one.",
  "I suppose I'll carve. I've watched it done often enough.",
  "Frost on the inside of the glass. I've drawn you a robin.",
]

test "a station that's ahead of the story shows only its name and month, until it opens" {
  set_time_limit(120s)
  tab = open_paused(saved: json.encode(office_after_calls(1)), size: desktop)
  click_floor(tab, 36.0, 11.0)
  expect messages(tab)[0] == "New station: Get the Small One, opens January 1995"
  expect rows(tab)
    == ["Hello, It's Me", "Oct 1994", "39 calls to come", "Get the Small One", "Opens Jan 1995"]
  expect tab.count(css("#stop-27-11 svg")) == 1 and tab.count(css("#stop-40-9 svg")) == 0
  unopened: List<Text> = [
    "Get the Small One",
    "Opens January 1995",
    "He hasn't made this call yet.",
  ]
  expect card_of(tab, "Get the Small One") == unopened

  make_calls(tab, 1)
  tab.click("Next station")
  expect tab.texts(css(".call h2, .call p")) == unopened and openings(tab) == []

  make_calls(tab, 1)
  expect openings(tab) == ["Now open: Get the Small One"]
  for _ in 0..2 {
    expect tab.texts(css(".call h2")) == ["Mind the Ice"]
    expect rows(tab)[2..] == [
      "Did You Eat", "Nov 1994", "Get the Small One", "Dec 1994", "Mind the Ice", "Jan 1995",
      "37 calls to come",
    ]
    expect card_of(tab, "Get the Small One") == small_one
    tab.reload()
    expect messages(tab) == []
  }
}

test "a station that's beyond the last call waits for it, and is more of it" {
  set_time_limit(240s)
  tab = open_paused(saved: json.encode(office_after_calls(1)), size: desktop)
  click_floor(tab, 48.0, 7.0)
  expect messages(tab)[0] == "New station: What Lunchtime's For, opens December 1999"
  var office = saved_office(tab)
  for _ in 0..39 { office.next_morning() }
  tab.store(:local, "office", json.encode(office))
  expect tab.is_visible("Wednesday 29 December 1999") and tab.is_visible("1 call to come")
  expect tab.texts(css("#stop-50-7 small")) == ["Opens Dec 1999"]
  make_calls(tab, 1)
  expect openings(tab) == ["Now open: What Lunchtime's For"]
  expect names(tab)[39..] == ["Hello, It's Daddy", "What Lunchtime's For"]
  expect card_of(tab, "What Lunchtime's For")[1..3]
    == ["Wednesday 29 December 1999 · Snow", "Are you still there, Iris? I can hear you breathing."]
}

test "three stations on one stretch are listed in line order, and open together" {
  set_time_limit(240s)
  tab = open_paused(saved: json.encode(office_after_calls(21)), size: desktop)
  click_floor(tab, 50.0, 28.0)
  expect messages(tab)[0] == "New station: Years of Jam, opens October 1998"
  click_floor(tab, 49.0, 35.0)
  expect messages(tab)[0] == "New station: Hang On, I'm Snagged, opens October 1998"
  click_floor(tab, 47.0, 26.0)
  expect messages(tab)[0] == "New station: Is That the Kettle, opens October 1998"
  three: List<Text> = ["Hang On, I'm Snagged", "Years of Jam", "Is That the Kettle"]
  make_calls(tab, 9)
  expect tab.texts(css(".unopened .name")) == three and tab.is_visible("10 calls to come")
  expect openings(tab) == []
  make_calls(tab, 1)
  expect openings(tab) == ["3 stations now open"]
  expect names(tab)[29..] == ["She's Got Your Frown"] + three + ["How Long Have You Known"]
  expect three.map(name => card_of(tab, name)[1]) == [
    "Monday 7 September 1998 · Rain",
    "Thursday 17 September 1998 · Windy",
    "Tuesday 29 September 1998 · Windy",
  ]
}

test "a station that's after Mum's death keeps it to itself, and he isn't talking to her" {
  set_time_limit(240s)
  tab = open_paused(saved: json.encode(office_after_calls(33)), size: desktop)
  click_floor(tab, 84.0, 24.0)
  expect messages(tab)[0] == "New station: By the Word, opens April 1999"
  make_calls(tab, 1)
  expect card_of(tab, "By the Word")[1] == "Opens April 1999"
  make_calls(tab, 1)
  expect names(tab)[33..] == ["With You by Four", "By the Word", "After the Tone"]
  expect card_of(tab, "By the Word")[1..3] == [
    "Monday 5 April 1999 · Showers",
    "Is that the Gazette? I'd like to put a notice in. It's my mother.",
  ]
}

test "after the last call a new station is open at once, and the whole line reads forward" {
  set_time_limit(240s)
  tab = open_paused(saved: json.encode(office_after_calls(40)), size: desktop)
  for (x, y, name, date) in [
    (47.0, 44.0, "You Beat the Postcard", "Friday 22 August 1997 · Sunny"),
    (44.0, 47.0, "Hang On, I'm Snagged", "Tuesday 12 August 1997 · Cloudy"),
    (84.0, 3.0, "Off the Wardrobe", "Friday 9 July 1999 · Sunny"),
    (51.0, 9.0, "What Lunchtime's For", "Wednesday 29 December 1999 · Snow"),
  ] {
    click_floor(tab, x, y)
    expect messages(tab)[0] == "New station: {name}" and openings(tab) == []
    expect card_of(tab, name)[1] == date
  }

  var dates = List<(Int, Int, Int)>()
  for name in names(tab) {
    tab.click("Read down the line")
    [heading, date] = tab.texts(css(".call h2, .call .date")) else panic("there's no call")
    words = date.split(' ').list()
    month = time.month_names.find(words[2]) else panic("there's no month")
    dates.push(
      (words[3].to_int() else panic("no year"), month, words[1].to_int() else panic("no day"))
    )
    expect heading == name
  }

  expect dates.size == 44 and dates == dates.sorted()
}

test "a station from before they joined the story stays open, and isn't a neighbour" {
  set_time_limit(120s)
  tab = open_paused(saved: snagged_office, size: desktop)
  click_floor(tab, 44.0, 10.0)
  expect messages(tab)[0] == "New station: Get the Small One, opens January 1995"
  expect tab.texts(css(".unopened #stop-44-12 .name")) == ["Get the Small One"]
  for _ in 0..2 {
    expect card_of(tab, "Hang On, I'm Snagged") == [
      "Hang On, I'm Snagged",
      "Monday 3 October 1994 · Rain",
      "Hang on, I'm snagged. Somebody's put a cubicle here.",
      "No, it wasn't there this morning.",
      "That fine rain that gets you wet.",
    ]
    make_calls(tab, 1)
  }

  expect card_of(tab, "Get the Small One") == small_one
}

// The morning of the call that opens Get the Small One.
fn opening_morning() -> Text {
  var office = office_after_calls(1)
  _ = build(edit office, 36, 11)
  for _ in 0..2 { office.next_morning() }
  json.encode(office)
}

test "the page says that a station has opened when he rings, at any pace" {
  set_time_limit(120s)
  tab = open_saved(opening_morning())
  tab.click(each("Stopping", "Fast", "Express"))
  expect messages(tab) == [] and tab.is_visible("Opens Jan 1995")
  expect becomes_true(5s, () => names(tab).has("Mind the Ice"))
  expect messages(tab) == ["Now open: Get the Small One"]
  expect tab.texts(css(".call h2")) == ["Mind the Ice"]
}

test "two windows each say once that a station has opened, and one that's on it shows its call" {
  set_time_limit(120s)
  (waiting, other) = (open_saved(opening_morning()), open_office())
  waiting.click(css("li button", showing: "Get the Small One"))
  other.click("Next call")
  wait(1s)
  for tab in [waiting, other] { expect messages(tab) == ["Now open: Get the Small One"] }
  expect waiting.texts(css(".call h2, .call p")) == small_one
}

test "Start again doesn't open the stations that it clears" {
  tab = open_paused(saved: opening_morning(), size: desktop)
  agree_to_start_again(tab)
  expect names(tab) == [] and messages(tab) == []
}
