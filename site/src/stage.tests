import json
import test_tabs { BrowserTab, TestColor, css, wait }
import ./helpers {
  color_of, desktop, map, open_office, open_paused, open_saved, phone, point_at_floor, red,
  saved_with_cubicle, view_of,
}
import ./paint/framing { on_canvas }
import ./paint/vector { spot }
import ./rules/calendar { last_day }
import ./rules/grid { Point }
import ./rules/office { Office, office_after_calls }

with test_tabs

const face = TestColor { r: 242, g: 198, b: 164, a: 255 }
const sun = TestColor { r: 255, g: 223, b: 107, a: 255 }
const bubble_white = TestColor { r: 255, g: 255, b: 255, a: 255 }

test "Martin is at the window by the end of his call, and gone at night" {
  set_time_limit(120s)
  tab = open_paused(calls: 1)
  expect color_of(tab, 30.0, 8.4) == face and color_of(tab, 50.0, -1.6) != face
  tab.click("Play")
  wait(8s)
  expect color_of(tab, 30.0, 8.4) != face and color_of(tab, 50.0, -1.6) == face
  wait(4s)
  expect color_of(tab, 50.0, -1.6) != face
}

test "the window shows the weather that he tells her about" {
  set_time_limit(120s)
  tab = open_paused(calls: 3)
  expect color_of(tab, 42.3, -10.6) == sun
  tab.click("Previous station")
  wait(1s)
  expect tab.is_visible("Grey all over, like the lid's on.") and color_of(tab, 42.3, -10.6) != sun
}

test "a station that isn't open holds the day, but leaves Martin and the window as they are" {
  set_time_limit(240s)
  var office = office_after_calls(3)
  _ = office.add_cubicle(Point(51, 7))
  tab = open_saved(json.encode(office))
  tab.resize(1440, 900)
  (seconds, x, y, is_night) = each((2s, 40.0, 14.3, false), (12s, 60.0, 10.0, true))
  wait(seconds)
  tab.click(css("li button", showing: "What Lunchtime's For"))
  wait(20s)
  expect tab.texts(css(".today > *")) == ["Tuesday 10 January 1995", "Held while you remember"]

  // By day this is Martin's face, and the sun of a frosty noon. The station's own day has snow.
  (floor, sky) = (color_of(tab, x, y), color_of(tab, 42.3, -10.6))
  expect if is_night { floor.r < 60 and sky != sun } else { floor == face and sky == sun }
  tab.press("escape")
  wait(1s)
  expect tab.is_visible(if is_night { "Night service" } else { "Lunchtime call" })
}

test "zooming in moves the map, and it can be put back" {
  set_time_limit(120s)
  tab = open_paused(calls: 1)
  tab.click("Zoom in")
  wait(2s)
  expect color_of(tab, 42.0, 11.0) != red
  tab.click("Show all")
  wait(3s)
  expect color_of(tab, 42.0, 11.0) == red
}

test "nothing that's done at random breaks the page" {
  set_time_limit(240s)
  open_office().run_random_steps(30)
}

// The stations that have a bubble over either end of their cubicle or their name.
fn covered_stations(tab: BrowserTab, office: Office) -> List<Text> {
  view = view_of(tab, office)
  covered = office.stations().filter(cubicle => {
    name = cubicle.label_area() else panic("a station has room for its name")
    ends =
      [cubicle.area(), name].flat_map(it => [Point(it.left, it.top), Point(it.right, it.bottom)])
    ends.any(point => {
      pixel = on_canvas(view, spot(point))
      tab.color_at(map(), pixel.x, pixel.y) == bubble_white
    })
  })

  covered.filter_map(cubicle => cubicle.station?.name)
}

// It has had a visitor's station by the window since the first day.
fn visited_office_on(day: Int) -> Office {
  var office = Office()
  _ = office.add_cubicle(Point(51, 7))
  for _ in 0..day { office.next_morning() }
  office.ring()
  office
}

test "his last words can be read, and then they're off the stations but still on the card" {
  set_time_limit(120s)
  (width, height) = each(phone, desktop)
  office = visited_office_on(last_day)
  tab = open_saved(json.encode(office))
  tab.resize(width, height)
  wait(13s)
  expect covered_stations(tab, office).has("What Lunchtime's For")
  wait(17s)
  expect covered_stations(tab, office) == []
  expect color_of(tab, 50.0, -1.7) == face
  expect tab.is_visible("What's it doing? That's right. It's doing that here too.")
}

test "however the story comes to rest, no bubble is left over a station" {
  set_time_limit(240s)
  presses: List<Text> = each(
    ["Next call"],  // It stays paused, as it does for someone who has asked for less motion.
    ["Next call", "Fast", "Play"],
    ["Express", "Play", "Pause"],
    ["Express", "Play", "Read down the line", "Back to today"],
  )

  // On any other day, a bubble stays for as long as the page is paused.
  eve = visited_office_on(last_day - 1)
  tab = open_paused(saved: json.encode(eve), size: phone)
  wait(10s)
  expect covered_stations(tab, eve) != []

  last = visited_office_on(last_day)
  for button in presses {
    tab.click(button)
    wait(4s)
  }

  wait(10s)
  expect tab.is_visible("End of the line")
  expect covered_stations(tab, last) == []
}

test "the map is redrawn if another window swaps one cubicle for another while this one is hidden" {
  set_time_limit(120s)
  tab = open_paused(saved: saved_with_cubicle(56, 7), size: desktop)

  // At this pace, a change's whole animation fits into one slow frame.
  tab.click("Express")
  (cubicle, carpet) = (color_of(tab, 56.0, 7.0), color_of(tab, 62.0, 7.0))
  tab.hide()
  tab.store(:local, "office", saved_with_cubicle(62, 7))
  wait(1s)
  tab.show()
  wait(2s)
  expect color_of(tab, 56.0, 7.0) != cubicle and color_of(tab, 62.0, 7.0) != carpet
}

test "the preview is redrawn if another window swaps one cubicle for another" {
  set_time_limit(120s)
  tab = open_paused(saved: saved_with_cubicle(56, 7), size: desktop)
  carpet = color_of(tab, 60.0, 7.0)

  // The place is taken, so the preview is beside it.
  point_at_floor(tab, 56.0, 7.0)
  wait(1s)
  expect color_of(tab, 60.0, 7.0) != carpet
  tab.store(:local, "office", saved_with_cubicle(64, 7))
  wait(2s)
  expect color_of(tab, 60.0, 7.0) == carpet
}

test "the night is dark on Stopping and on Fast, and only dimmed on the Express" {
  set_time_limit(120s)
  tab = open_paused(calls: 1, size: desktop)
  tab.click("Play")
  wait(12.3s)
  tab.click("Pause")
  expect tab.is_visible("Night service")
  for pace in ["Stopping", "Fast", "Express", "Stopping"] {
    tab.click(pace)
    wait(1s)
    carpet = color_of(tab, 60.0, 10.0)
    expect if pace == "Express" { carpet.r > 200 } else { carpet.r < 40 }
  }
}
