import json
import test_tabs { BrowserTab, css, wait }
import ./helpers {
  agree_to_start_again, click_floor, cubicle_count, make_calls, names, open_office, open_paused,
  open_saved,
}
import ./rules/cubicle { Cubicle, Station }
import ./rules/grid { Point }
import ./rules/office { office_after_calls, office_on, written_by_hand }
import ./samples { busy_office }

with test_tabs

test "stations keep their names after a reload" {
  tab = open_paused(calls: 1)
  click_floor(tab, 42.0, 11.0)
  tab.click("Next call")
  tab.reload()
  expect names(tab) == ["Hello, It's Me", "Did You Eat", "What Lunchtime's For"]
  expect tab.texts(css(".today > *")) == ["Thursday 24 November 1994", "Lunchtime call"]
}

test "two windows share one office, and don't hurry its days" {
  set_time_limit(120s)
  (first, second) = (open_office(), open_office())
  click_floor(first, 60.0, 7.0, delay: 0s)
  click_floor(second, 42.0, 11.0, delay: 0s)
  wait(24s)
  for tab in [first, second] {
    expect names(tab) == ["Hello, It's Me", "Did You Eat", "What Lunchtime's For"]
    expect cubicle_count(tab) == 5
  }
}

test "a call that's recalled in one window stays open while another goes on" {
  set_time_limit(120s)
  (reading, other) = (open_paused(calls: 3), open_office())
  reading.click("Previous station")
  other.click("Next call")
  expect reading.texts(css(".call h2")) == ["Did You Eat"]
}

test "whatever another window saves, a call stays recalled for as long as its station is there" {
  set_time_limit(240s)
  tab = open_saved(json.encode(office_after_calls(3)))
  tab.click("Previous station")
  number = each(0, 1, 3)
  newer = each(office_on(number), office_after_calls(number + 1))
  tab.store(:local, "office", json.encode(newer))
  expect tab.is_visible("Back to today") == names(tab).has("Did You Eat")
}

test "a saved office that's damaged, or whose cord doesn't reach, gives way to a new one" {
  good = json.encode(office_on(3))
  expect cubicle_count(
    open_saved(each(good[..200], good.replace(`"x":50,"y":1}`, `"x":51,"y":1}`)))
  ) == 1
}

fn says_office_is_lost(tab: BrowserTab) -> Bool {
  tab.screen().contains("Your saved office couldn't be opened, so this is a new one.")
}

fn cut_off_save() -> Text {
  whole = json.encode(office_after_calls(4))
  whole[..whole.size / 2]
}

test "the page says that a damaged save couldn't be opened, until that's dismissed" {
  set_time_limit(120s)
  tab = open_saved(cut_off_save())
  expect tab.is_visible("Monday 3 October 1994") and cubicle_count(tab) == 1
  expect says_office_is_lost(tab)
  wait(30s)
  expect says_office_is_lost(tab)
  tab.click(each("Dismiss", "OK"))
  wait(1s)
  expect not says_office_is_lost(tab)
}

test "the page stops reporting a damaged save once the new office has been saved" {
  tab = open_saved(cut_off_save())
  tab.click("Next call")
  expect says_office_is_lost(tab)
  tab.reload()
  expect names(tab) == ["Hello, It's Me"] and not says_office_is_lost(tab)
}

test "a first visit reports no lost office" { expect not says_office_is_lost(open_office()) }

test "no lost office is reported after Start again, whatever was saved before" {
  tab = open_paused(saved: each(json.encode(office_after_calls(4)), cut_off_save()))
  agree_to_start_again(tab)
  wait(1s)
  expect not says_office_is_lost(tab)
  tab.reload()
  expect not says_office_is_lost(tab)
}

test "whatever is saved, and whenever, the page reports a lost office if and only if it lost one" {
  set_time_limit(240s)
  good = json.encode(office_after_calls(4))
  text: Text = each(
    copy good,
    "",
    "null",
    "\{}",
    good[..good.size - 1],
    good.replace(`"day":3`, `"day":40`),
    good.replace(`"x":50,"y":1}`, `"x":51,"y":1}`),
  )

  // It's there when the page opens, or else another window saves it later. A window that already
  // has an office keeps that if it can't read the new one.
  is_saved_later = each(false, true)
  tab = open_saved(if is_saved_later { json.encode(office_after_calls(2)) } else { copy text })
  if is_saved_later { tab.store(:local, "office", text) }
  stations = if text == good { 4 } else if is_saved_later { 2 } else { 0 }
  expect names(tab).size == stations
  expect says_office_is_lost(tab) == (stations == 0)
}

test "a busy office that an earlier version saved still opens, with all its stations" {
  set_time_limit(120s)
  tab = open_saved(busy_office)
  expect cubicle_count(tab) == 116 and names(tab).size == 49
}

test "the story goes on when a colleague has no way through" {
  set_time_limit(120s)

  // On this morning Anita would bring the weather, but there's a cubicle on her door.
  tab = open_saved(written_by_hand([Cubicle { center: Point(30, 27), due: 0 }], day: 8))
  wait(5s)
  expect tab.texts(css(".today > *")) == ["Friday 3 November 1995", "Lunchtime call"]
  tab.click("Next call")
  expect tab.is_visible("Wednesday 20 December 1995")
}

fn station_at(center: Point, platform: Point) -> Cubicle {
  station = Station { name: "At {center.x}", topic: :aside(0, 0), platform }
  Cubicle { center, due: 0, station }
}

fn expect_playable(cubicles: List<Cubicle>) {
  tab = open_saved(written_by_hand(cubicles))
  wait(1s)
  tab.click("Add a cubicle")
  expect cubicle_count(tab) == cubicles.size + 1
  tab.click("Next call")
  expect tab.texts(css(".today strong")) == ["Thursday 24 November 1994"]
}

test "an edited save can be played with no station at his desk" { expect_playable([]) }

test "an edited save can be played with a platform that's a knight's move from its cubicle" {
  expect_playable([station_at(Point(41, 9), Point(42, 11))])
}

test "an edited save can be played with two stations on one platform" {
  expect_playable([38, 42].map(x => station_at(Point(x, 9), Point(40, 11))))
}

test "the story goes on when the browser can't save it" {
  tab = open_paused(calls: 1)
  tab.set_storage_full(true)
  make_calls(tab, 2)
  expect names(tab) == ["Hello, It's Me", "Did You Eat", "Mind the Ice"]
}
