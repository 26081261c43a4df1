import json
import test_tabs { BoundingBox, BrowserTab, TestColor, css, wait }
import ./helpers {
  agree_to_start_again, click_floor, cubicle_count, desktop, make_calls, map, open_paused,
  open_saved, phone, pixel_of, red,
}
import ./rules/office { office_on }

with test_tabs

// The name that's written here is all on the canvas, and isn't behind the zoom buttons.
fn expect_name_in_sight(tab: BrowserTab, x: F64, y: F64) {
  (from, to) = (pixel_of(tab, x - 2.6, y - 1.6), pixel_of(tab, x + 2.6, y + 0.6))
  canvas = tab.bounding_box(map())
  expect 0.0 <= from.x and to.x <= canvas.width and 0.0 <= from.y and to.y <= canvas.height
  box = BoundingBox { x: from.x, y: from.y, width: to.x - from.x, height: to.y - from.y }
  expect not box.overlaps(tab.bounding_box(css(".zoomable-buttons")))

  // Some of it is darker than the carpet.
  middle = pixel_of(tab, x, y)
  expect [-2.0, -1.0, 0.0, 1.0, 2.0].any(dx => tab.color_at(map(), middle.x + dx, middle.y).r < 210)
}

test "the ends of the colleagues' lines are in sight, with their names" {
  set_time_limit(120s)
  tab = open_paused(calls: 3, size: each(desktop, phone))
  expect_name_in_sight(tab, 78.0, 22.1)  // Kettle
  make_calls(tab, 9)
  wait(3s)

  // These are Kettle, Copier, Post Room and Stationery.
  for (x, y) in [(78.0, 22.1), (78.0, 44.1), (14.0, 46.1), (3.0, 35.1)] {
    expect_name_in_sight(tab, x, y)
  }
}

test "on a phone, the zoom buttons don't hide Was I Like This" {
  set_time_limit(120s)
  tab = open_saved(json.encode(office_on(26)))
  tab.resize(390, 800)
  wait(2s)
  expect_name_in_sight(tab, 75.0, 53.1)
}

test "on a phone, Show all leaves the close-up of a station, and the next one gets its own" {
  set_time_limit(120s)
  tab = open_paused(calls: 8, size: phone)
  cord = pixel_of(tab, 50.0, 4.0)
  for (button, shows_all) in [
    ("Previous station", false), ("Show all", true), ("Previous station", false),
  ] {
    tab.click(button)
    wait(3s)
    expect (tab.color_at(map(), cord.x, cord.y) == red) == shows_all
    expect tab.is_visible("Held while you remember")
  }
}

// What the canvas shows, at a few dozen places across it.
fn glimpse(tab: BrowserTab) -> List<TestColor> {
  box = tab.bounding_box(map())
  List.filled_by(36, i => {
    tab.color_at(map(), box.width * F64(1 + i % 6) / 7.0, box.height * F64(1 + i / 6) / 7.0)
  })
}

fn touch_in_list(tab: BrowserTab, name: Str) {
  tab.click(css("li button", showing: name))
  wait(3s)
}

test "on a phone, touching the recalled station after Show all closes in on it again" {
  set_time_limit(120s)
  tab = open_paused(calls: 20, size: phone)
  touch_in_list(tab, "Mind the Ice")
  first_time = glimpse(tab)
  tab.click("Show all")
  wait(3s)
  expect glimpse(tab) != first_time
  touch_in_list(tab, "Mind the Ice")
  expect glimpse(tab) == first_time and tab.texts(css(".call h2")) == ["Mind the Ice"]
}

test "wherever the view has got to, touching a station moves it the same, recalled or not" {
  set_time_limit(240s)
  away: List<Text> = ["+", "+", "+", "right", "right", "right", "right", "right", "right"]
  (screen, keys, is_on_map) =
    each((phone, List<Text>(), true), (phone, away, false), (desktop, away, false))
  tab = open_paused(calls: 9, size: screen)
  var outcomes = List<(List<TestColor>, BoundingBox)>()
  for recalled in ["Did You Eat", "Mind the Ice"] {
    touch_in_list(tab, recalled)
    tab.click("Show all")
    wait(3s)
    for key in keys { tab.press_in(map(), key) }

    // On a phone this leaves the card out of sight.
    tab.scroll_by(css(".panel"), 0.0, 2000.0)
    if is_on_map {
      click_floor(tab, 40.0, 17.0)
      wait(3s)
    } else {
      touch_in_list(tab, "Mind the Ice")
    }

    expect tab.texts(css(".call h2")) == ["Mind the Ice"]
    outcomes.push((glimpse(tab), tab.bounding_box(css(".call"))))
  }

  expect outcomes[0].1 == outcomes[1].1
  expect outcomes[0].0 == outcomes[1].0
}

test "Start again brings back the first day's view if it's agreed to, and keeps the pace and pause" {
  set_time_limit(120s)
  tab = open_paused(size: desktop)
  first_day = glimpse(tab)
  make_calls(tab, 3)
  tab.click("Fast")
  wait(3s)
  own_view = glimpse(tab)
  for _ in 0..2 { tab.click("Zoom in") }
  wait(3s)
  zoomed = glimpse(tab)
  expect zoomed != own_view

  tab.click("Start again")
  tab.click("Cancel")
  wait(3s)
  expect glimpse(tab) == zoomed

  agree_to_start_again(tab)
  wait(3s)
  expect glimpse(tab) == first_day and cubicle_count(tab) == 1
  expect tab.is_visible("Play") and tab.attribute("Fast", "aria-pressed") == "true"
}
