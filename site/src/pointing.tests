import test_tabs { BrowserTab, TestColor, css, wait }
import ./helpers {
  click_floor, click_pixel, color_of, cubicle_count, desktop, map, messages, names, open_paused,
  open_saved, phone, pixel_of, point_at_floor, red, saved_office, view_of,
}
import ./paint/framing
import ./paint/vector { spot }
import ./rules/grid { Area, Point }
import ./rules/office { office_on }
import ./samples { busy_office }

with test_tabs

test "a station is recalled by its platform, its cubicle or its name" {
  tab = open_paused(calls: 4)
  for (x, y, name) in [
    (40.0, 17.0, "Mind the Ice"), (34.0, 11.0, "Did You Eat"), (25.0, 13.0, "Hello, It's Me"),
  ] {
    click_floor(tab, x, y)
    expect tab.texts(css(".call h2")) == [name]
  }
}

test "a click on the edge of a station's ring recalls it, and builds nothing" {
  set_time_limit(120s)
  tab = open_paused(calls: 1, size: desktop)
  click_floor(tab, 26.4, 11.0)
  expect cubicle_count(tab) == 1 and tab.is_visible("Back to today")
}

test "on a phone, touching a name recalls its call, even if another's platform is near" {
  set_time_limit(120s)
  tab = open_saved(busy_office)
  tab.resize(390, 800)
  click_floor(tab, 40.0, 50.0, with_finger: true)
  expect tab.texts(css(".call h2")) == ["Turn the Radio Down"]
}

// The carpet in a square round a place, where a preview would show.
fn colors_round(tab: BrowserTab, x: F64, y: F64) -> List<TestColor> {
  view = view_of(tab, saved_office(tab))
  Area.around(Point(0, 0), 2).points().map(offset => {
    pixel = framing.on_canvas(view, at(x, y) + spot(offset) * 2.0)
    tab.color_at(map(), pixel.x, pixel.y)
  })
}

test "the terminus and its sign preview nothing and build nothing" {
  set_time_limit(120s)
  tab = open_paused(calls: 1, size: desktop)
  x = each(50.0, 58.0)
  carpet = colors_round(tab, x, 5.0)
  point_at_floor(tab, x, 1.0)
  wait(1s)
  expect colors_round(tab, x, 5.0) == carpet and tab.count(css(".over-carpet")) == 0
  click_floor(tab, x, 1.0)
  expect messages(tab) == [] and cubicle_count(tab) == 1

  // Dot's stop isn't drawn yet.
  click_floor(tab, 56.0, 17.0)
  expect cubicle_count(tab) == 2
}

test "a click on a colleague's stop or its name, an interchange or a disused stop builds nothing" {
  set_time_limit(240s)
  (calls, x, y, cubicles) = each(
    (3, 78.0, 21.0, 6),  // Kettle
    (3, 56.0, 17.0, 6),  // Dot's door
    (3, 34.0, 8.0, 6),   // The words "Smoking Room"
    (9, 41.0, 5.0, 20),
    (9, 27.0, 5.0, 20),   // Pass It On
    (9, 29.0, 17.0, 20),  // Fax
  )
  tab = open_paused(calls: calls, size: desktop)
  click_floor(tab, x, y)
  expect messages(tab) == [] and cubicle_count(tab) == cubicles
}

test "on a phone, a finger that's just beside a stop builds nothing" {
  set_time_limit(120s)
  tab = open_paused(calls: 3, size: phone)
  kettle = pixel_of(tab, 78.0, 21.0)
  click_pixel(tab, map(), kettle - at(8.0, 0.0), with_finger: true)
  expect messages(tab) == [] and cubicle_count(tab) == 6
}

test "Enter on the terminus builds nothing" {
  set_time_limit(120s)
  tab = open_paused(calls: 1, size: desktop)

  // The terminus is dragged to the middle, six steps to its left.
  (from, to) = (pixel_of(tab, 50.0, 1.0), pixel_of(tab, 44.0, 1.0))
  tab.point_at(map(), from.x, from.y)
  tab.pointer_down()
  tab.point_at(map(), to.x, to.y)
  tab.pointer_up()
  tab.press_in(map(), "enter")
  how_to_point = messages(tab)
  tab.press("enter")
  expect how_to_point.size == 1 and messages(tab) == how_to_point and cubicle_count(tab) == 1
}

test "a click on a stop ends a recollection" {
  set_time_limit(120s)
  tab = open_paused(calls: 3, size: desktop)
  tab.click(css("li button", showing: "Did You Eat"))
  expect tab.is_visible("Back to today")
  click_floor(tab, 78.0, 21.0)
  expect not tab.is_visible("Back to today") and messages(tab) == [] and cubicle_count(tab) == 6
}

test "a click on the cord builds a cubicle there, which becomes a station" {
  tab = open_paused(calls: 1)
  expect color_of(tab, 42.0, 11.0) == red
  click_floor(tab, 42.0, 11.0)
  expect tab.is_visible("New station: What Lunchtime's For, opens December 1999")
  expect names(tab) == ["Hello, It's Me", "What Lunchtime's For"]
  expect cubicle_count(tab) == 2 and tab.is_visible("39 calls to come")
  tab.click("Next station")
  expect tab.texts(css(".call h2")) == ["What Lunchtime's For"]
}

test "a click on open carpet builds a cubicle that isn't a station, and one on the wall does nothing" {
  tab = open_paused(calls: 1)
  click_floor(tab, 60.0, 7.0)
  click_floor(tab, 45.0, -8.0)
  expect cubicle_count(tab) == 2 and tab.count(css("li .name")) == 1
}

test "nothing can be built in front of the window, and the page says why" {
  tab = open_paused(calls: 1)
  click_floor(tab, 36.0, 0.0)
  expect cubicle_count(tab) == 1
  expect tab.is_visible("There's no room. People have to be able to get past.")
}

test "the click that ends a recollection builds nothing" {
  tab = open_paused(calls: 1)
  click_floor(tab, 27.0, 11.0)
  expect tab.is_visible("Back to today")
  click_floor(tab, 60.0, 7.0)
  expect not tab.is_visible("Back to today") and cubicle_count(tab) == 1
}

test "resting the mouse shows where a cubicle would go, without building it" {
  tab = open_paused(calls: 1)
  carpet = color_of(tab, 60.0, 7.8)
  point_at_floor(tab, 60.0, 7.0)
  wait(1s)
  expect color_of(tab, 60.0, 7.8) != carpet and cubicle_count(tab) == 1
  tab.hover("Next call")
  wait(1s)
  expect color_of(tab, 60.0, 7.8) == carpet
}

test "the cubicle that's shown stays under a resting mouse when the view widens" {
  set_time_limit(120s)
  tab = open_paused(calls: 2)

  // This is where (60, 7) will be on the next day.
  pixel = framing.on_canvas(view_of(tab, office_on(2)), at(60.0, 7.0))
  tab.point_at(map(), pixel.x, pixel.y)
  tab.press_in("Next call", "enter")
  wait(4s)
  shown = color_of(tab, 60.0, 7.8)
  tab.hover("Next call")
  wait(1s)
  expect shown != color_of(tab, 60.0, 7.8)
}

test "whatever changes under a resting mouse, a click does what the cursor says" {
  set_time_limit(240s)

  // The mouse is on his desk, which becomes a station with the first call.
  (calls, control, key) = each(
    (0, "Next call", "enter"),
    (2, "Next call", "enter"),
    (1, "Zoom in", "enter"),
    (1, map()[..], "left"),
    (1, "Fast", "enter"),
  )
  tab = open_paused(calls: calls)
  point_at_floor(tab, 27.0, 9.0)
  tab.press_in(control, key)
  wait(3s)
  offers_station = tab.count(css(".over-station")) == 1
  tab.pointer_down()
  tab.pointer_up()
  expect tab.is_visible("Back to today") == offers_station
}

test "a drag moves the map, and builds nothing" {
  tab = open_paused(calls: 1)
  (from, to) = (pixel_of(tab, 60.0, 7.0), pixel_of(tab, 60.0, 12.0))
  tab.point_at(map(), from.x, from.y)
  tab.pointer_down()
  tab.point_at(map(), to.x, to.y)
  tab.pointer_up()
  wait(1s)
  expect color_of(tab, 42.0, 16.0) == red and cubicle_count(tab) == 1
}

test "a right click and an interrupted touch build nothing" {
  tab = open_paused(calls: 1)
  pixel = pixel_of(tab, 60.0, 7.0)
  tab.point_at(map(), pixel.x, pixel.y)
  tab.right_click(map())
  tab.finger_down(map(), pixel.x, pixel.y)
  tab.cancel_touch()
  expect cubicle_count(tab) == 1
  click_pixel(tab, map(), pixel, with_finger: true)
  expect cubicle_count(tab) == 2
}

test "a cubicle can be added from the keyboard" {
  tab = open_paused(calls: 1)
  for _ in 0..3 { tab.press_in("Add a cubicle", "enter") }
  expect cubicle_count(tab) == 4
}

test "Enter on the map shows where a cubicle would go, and then builds it" {
  tab = open_paused(calls: 1)
  tab.press_in(map(), "enter")
  expect cubicle_count(tab) == 1

  // The middle of the first view is in front of the window, and the cord is below that.
  for key in ["down", "down", "down", "enter"] { tab.press(key) }
  expect tab.is_visible("New station: What Lunchtime's For, opens December 1999")
}

test "Escape stops Enter's pointing, so that the next Enter only points again" {
  set_time_limit(120s)
  tab = open_paused(calls: 21, size: desktop)
  for key in ["enter", "escape", "enter"] { tab.press_in(map(), key) }
  how_to_point = "Bring a place to the middle with the arrow keys, and press Enter again."
  expect cubicle_count(tab) == 46 and messages(tab) == [how_to_point, how_to_point]
  tab.press("enter")
  expect cubicle_count(tab) == 47
}

// The saved text, less the digits of its receipts, which each browser draws at random.
fn save_without_receipts(tab: BrowserTab) -> Text? {
  var saved = try tab.stored(:local, "office")
  for receipt in saved_office(tab).cubicles.filter_map(it => it.receipt) {
    saved = saved.replace(`"receipt":` + "{receipt}", `"receipt":0`)
  }

  saved
}

test "wherever the keys have moved the map, Enter does what a click on its middle does" {
  set_time_limit(240s)
  keys: List<Text> = each(
    ["down", "down", "right", "right", "right"],  // Open carpet.
    ["+", "+", "down", "down", "down", "down"],
    ["down", "down", "down", "left", "left", "left"],  // A station's name.
    ["up"],                                            // The wall.
  )

  var outcomes = List<(Text?, Bool)>()
  for browser in ["mouse", "keyboard"] {
    tab = open_paused(calls: 1, browser: browser)
    for key in keys { tab.press_in(map(), key) }
    if browser == "mouse" {
      tab.click(map())
    } else {
      for _ in 0..2 { tab.press("enter") }
    }

    outcomes.push((save_without_receipts(tab), tab.is_visible("Back to today")))
    tab.close()
  }

  expect outcomes[0] == outcomes[1]
}

test "Enter clicks the middle of the view after the window has been resized or zoomed" {
  set_time_limit(240s)
  (calls, pixel_ratio) = (each(21, 1), each(1.0, 1.25))
  tab = open_paused(calls: calls, size: desktop)
  was = saved_office(tab).cubicles.size
  tab.hover("Start again")
  tab.press_in(map(), "enter")
  tab.resize(1152, 720, pixel_ratio: pixel_ratio)
  wait(1s)
  tab.press("enter")
  built = saved_office(tab).cubicles[was..].map(it => it.center)
  if calls == 21 {
    expect messages(tab)[0] == "New station: Out of Salt" and built == [Point(41, 21)]
  } else {
    expect messages(tab)[0] == "There's no room. People have to be able to get past."
      and built == []
  }
}

// The map around the middle of the view, where a preview would show.
fn colors_in_middle(tab: BrowserTab) -> List<TestColor> {
  box = tab.bounding_box(map())
  Area.around(Point(0, 0), 2).points().map(offset => {
    pixel = at(box.width, box.height) / 2.0 + spot(offset) * 11.0
    tab.color_at(map(), pixel.x, pixel.y)
  })
}

test "however the view changes once Enter is pointing, it shows and does what a mouse in the middle would" {
  set_time_limit(240s)
  tab = open_paused(calls: 1, size: desktop)
  saved = tab.stored(:local, "office")
  for (width, height, pixel_ratio, is_mouse_on_map) in [
    (1152, 720, 1.25, false), (1440, 1000, 1.0, false), (720, 450, 2.0, true),
    (500, 900, 1.0, true),
  ] {
    tab.resize(1440, 900)
    tab.click("Show all")
    wait(3s)

    // The smaller map slides out from under this mouse.
    if is_mouse_on_map { tab.point_at(map(), 1000.0, 700.0) }
    for key in ["escape", "enter"] { tab.press_in(map(), key) }
    tab.resize(width, height, pixel_ratio: pixel_ratio)
    wait(1s)
    for _ in 0..4 { tab.press("down") }
    wait(1s)
    shown = colors_in_middle(tab)
    tab.press("enter")
    built = save_without_receipts(tab)
    expect cubicle_count(tab) == 2

    tab.store(:local, "office", saved)
    wait(6s)
    tab.hover(map())
    wait(1s)
    expect colors_in_middle(tab) == shown
    tab.click(map())
    expect save_without_receipts(tab) == built
    tab.store(:local, "office", saved)
  }
}
