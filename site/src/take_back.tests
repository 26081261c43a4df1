// Take it back, in one window and in two.
import json
import test_tabs { BrowserTab, css }
import ./helpers {
  agree_to_start_again, click_floor, cubicle_count, desktop, make_calls, map, messages, names,
  open_paused, saved_office, saved_with_cubicle,
}
import ./rules/grid { Point }

with test_tabs

const button = "Take it back"

fn centers(tab: BrowserTab) -> List<(Int, Int)> {
  saved_office(tab).present().map(it => (it.center.x, it.center.y))
}

fn date_and_call(tab: BrowserTab) -> List<Text> {
  tab.texts(css(".today strong")) + tab.texts(css(".call h2"))
}

test "Take it back removes a cubicle, and its floor can be built on again" {
  set_time_limit(120s)
  tab = open_paused(calls: 1, size: desktop)
  expect cubicle_count(tab) == 1 and tab.is_disabled(button)
  click_floor(tab, 56.0, 7.0)
  expect cubicle_count(tab) == 2
  tab.click(button)
  expect messages(tab) == ["Cubicle taken back."]
  expect cubicle_count(tab) == 1 and tab.is_disabled(button)
  expect date_and_call(tab) == ["Monday 3 October 1994", "Hello, It's Me"]
  click_floor(tab, 56.0, 7.0)
  expect cubicle_count(tab) == 2 and centers(tab) == [(27, 9), (56, 7)]
}

test "two presses take back a double click, latest first" {
  set_time_limit(120s)
  tab = open_paused(calls: 21, size: desktop)
  was = saved_office(tab)
  click_floor(tab, 66.0, 17.0)
  click_floor(tab, 66.0, 17.0)
  expect centers(tab)[46..] == [(66, 17), (62, 17)]
  tab.click(button)
  expect cubicle_count(tab) == 47 and centers(tab)[46..] == [(66, 17)]
  tab.click(button)
  expect cubicle_count(tab) == 46 and saved_office(tab) == was and tab.is_disabled(button)
}

test "Take it back doesn't count a click that built nothing" {
  set_time_limit(120s)
  tab = open_paused(calls: 21, size: desktop)
  was = saved_office(tab)
  click_floor(tab, 66.0, 17.0)
  click_floor(tab, 11.0, 9.0)
  expect messages(tab) == ["There's no room. People have to be able to get past."]
  tab.click(button)
  expect saved_office(tab) == was and tab.is_disabled(button)
}

test "days later, Take it back ends a recollection, and leaves the day and the rest alone" {
  set_time_limit(120s)
  tab = open_paused(calls: 3, size: desktop)
  click_floor(tab, 56.0, 7.0)
  make_calls(tab, 5)
  others = centers(tab).filter(center => center != (56, 7))
  expect cubicle_count(tab) == 19
  tab.click(css("li button", showing: "Mind the Ice"))
  expect tab.is_visible("Back to today")
  tab.click(button)
  expect not tab.is_visible("Back to today")
  expect cubicle_count(tab) == 18 and centers(tab) == others
  expect date_and_call(tab) == ["Tuesday 12 September 1995", "It Came in the Post"]
}

test "a reload keeps what was taken back away, and forgets the rest" {
  set_time_limit(120s)
  tab = open_paused(calls: 1, size: desktop)
  click_floor(tab, 56.0, 7.0)
  click_floor(tab, 52.0, 14.0)
  tab.click(button)
  expect not tab.is_disabled(button)
  tab.reload()
  expect cubicle_count(tab) == 2 and centers(tab) == [(27, 9), (56, 7)] and tab.is_disabled(button)
}

test "a station isn't taken back, the page says why, and the next press takes the one before" {
  set_time_limit(120s)
  tab = open_paused(calls: 1, size: desktop)
  click_floor(tab, 56.0, 7.0)
  click_floor(tab, 36.0, 11.0)
  was = saved_office(tab)
  tab.click(css("li button", showing: "Get the Small One"))
  expect tab.is_visible("Back to today")
  tab.click(button)
  expect messages(tab)[0]
    == "“Get the Small One” can't be taken back. Stations keep their names for good."
      + " Press again for the cubicle before it."
  expect saved_office(tab) == was and not tab.is_visible("Back to today")
  tab.click(button)
  expect saved_office(tab).cubicles == was.cubicles.filter(it => it.center != Point(56, 7))
  expect cubicle_count(tab) == 2 and tab.is_disabled(button)
  expect names(tab) == ["Hello, It's Me", "Get the Small One"]
}

test "with only a station left, Take it back says why it can't, and is then disabled" {
  set_time_limit(120s)
  tab = open_paused(calls: 1, size: desktop)
  click_floor(tab, 36.0, 11.0)
  make_calls(tab, 2)
  was = saved_office(tab)
  expect messages(tab)[0] == "Now open: Get the Small One"
  tab.click(button)
  expect messages(tab)[0]
    == "“Get the Small One” can't be taken back. Stations keep their names for good."
  expect saved_office(tab) == was and tab.is_disabled(button)
}

test "all that Add a cubicle built can be taken back, apart from the stations" {
  set_time_limit(240s)
  tab = open_paused(calls: 1, size: desktop)
  for _ in 0..8 { tab.click("Add a cubicle") }
  built = saved_office(tab).present()
  stations = built.filter(it => it.station is not none)
  expect built.size == 9 and 1 < stations.size < 9
  for _ in 0..8 { tab.click(button) }
  expect saved_office(tab).present() == stations and tab.is_disabled(button)
}

test "the keyboard takes back what Enter built, and a key that's held is one press" {
  set_time_limit(120s)
  tab = open_paused(calls: 1, size: desktop)
  click_floor(tab, 56.0, 7.0)
  click_floor(tab, 52.0, 14.0)
  for _ in 0..12 { tab.press_in(map(), "down") }
  for _ in 0..2 { tab.press("enter") }
  expect cubicle_count(tab) == 4
  tab.focus("Add a cubicle")
  tab.press("tab")
  expect tab.is_focused(button)
  tab.key_down("enter")
  for _ in 0..3 { tab.key_repeat("enter") }
  tab.key_up("enter")
  expect centers(tab) == [(27, 9), (56, 7), (51, 14)]
  tab.press("space")
  expect centers(tab) == [(27, 9), (56, 7)]
}

test "Take it back works when the browser can't save" {
  set_time_limit(120s)
  tab = open_paused(calls: 1, size: desktop)
  tab.set_storage_full(true)
  click_floor(tab, 56.0, 7.0)
  expect cubicle_count(tab) == 2
  tab.click(button)
  expect cubicle_count(tab) == 1 and tab.is_disabled(button)
}

fn open_two_windows() -> (BrowserTab, BrowserTab) {
  (open_paused(calls: 1, size: desktop), open_paused(size: desktop))
}

test "each window takes back its own cubicles, until either starts again" {
  set_time_limit(240s)
  (first, second) = open_two_windows()
  click_floor(first, 56.0, 7.0)
  expect second.is_disabled(button)
  click_floor(second, 52.0, 14.0)
  first.click(button)
  expect centers(first) == [(27, 9), (51, 14)]
  expect cubicle_count(first) == 2 and cubicle_count(second) == 2
  expect first.is_disabled(button) and not second.is_disabled(button)

  if each(false, true) { click_floor(first, 56.0, 7.0) }
  agree_to_start_again(first)
  expect first.is_disabled(button) and second.is_disabled(button)
}

test "a cubicle that's built in the same place after Start again is only its own window's" {
  set_time_limit(120s)
  (first, second) = open_two_windows()
  click_floor(first, 56.0, 7.0)
  agree_to_start_again(second)
  click_floor(second, 56.0, 7.0)
  expect centers(first) == [(27, 9), (56, 7)]
  expect first.is_disabled(button) and not second.is_disabled(button)
}

test "if another window's save lost the latest cubicle, Take it back says so and takes no other" {
  set_time_limit(120s)
  tab = open_paused(calls: 1, size: desktop)
  click_floor(tab, 56.0, 7.0)
  earlier = saved_office(tab)
  click_floor(tab, 52.0, 14.0)
  tab.store(:local, "office", json.encode(earlier))
  tab.click(button)
  expect messages(tab) == ["That cubicle has already gone. Press again for the cubicle before it."]
  expect saved_office(tab) == earlier
}

test "a window that slept through Start again takes nothing from the new office" {
  set_time_limit(120s)
  tab = open_paused(calls: 1, size: desktop)
  click_floor(tab, 56.0, 7.0)
  tab.store(:local, "office", saved_with_cubicle(56, 7), is_heard: false)
  tab.click(button)
  expect messages(tab) == ["That cubicle has already gone."]
  expect tab.stored(:local, "office") == saved_with_cubicle(56, 7) and tab.is_disabled(button)
}
