import json
import test_tabs { BrowserTab, TestColor, css, open_blank_tab, open_tab, wait }
import extra/gestures { Placement }
import ./paint/framing
import ./paint/vector { Vector, at }
import ./rules/grid { Point }
import ./rules/office { Office }
import ./rules/routes { routes_among }

pub fn map() -> Text { css("canvas") }

pub const desktop = (1440, 900)
pub const phone = (390, 800)

// Opens the page, playing. A few frames a second are enough, and keep the tests quick.
pub fn open_office(browser: Str = "tab") -> BrowserTab {
  tab = open_tab("/", browser: browser)
  tab.set_frame_rate(5)
  tab
}

// Opens the page, playing, in a browser that has this text as its saved office.
pub fn open_saved(saved: Str) -> BrowserTab {
  tab = open_blank_tab()
  tab.store(:local, "office", saved)
  tab.visit("/")
  tab.set_frame_rate(4)
  tab
}

// Opens the page, pauses it, makes this many calls, and lets the view settle. Without a `size`, the
// window is 1280 by 800.
pub fn open_paused(
  saved: Str? = none,
  calls: Int = 0,
  size: (Int, Int)? = none,
  browser: Str = "tab",
) -> BrowserTab {
  tab = if saved is some(text) { open_saved(text) } else { open_office(browser: browser) }
  tab.click("Pause")
  make_calls(tab, calls)
  wait(3s)
  if size is some((width, height)) {
    tab.resize(width, height)
    wait(1s)
  }

  tab
}

pub fn make_calls(tab: BrowserTab, calls: Int) {
  for _ in 0..calls { tab.click("Next call") }
}

pub fn agree_to_start_again(tab: BrowserTab) {
  tab.click("Start again")
  tab.click("Clear the floor")
}

// Nothing is saved until the first change, and until then the page has a new office.
pub fn saved_office(tab: BrowserTab) -> Office {
  json.decode<Office>(tab.stored(:local, "office") else return Office())
}

// A save of the first day's office, with a visitor's cubicle at this place.
pub fn saved_with_cubicle(x: Int, y: Int) -> Text {
  var office = Office()
  expect office.add_cubicle(Point(x, y), receipt: 1) is not none
  json.encode(office)
}

// The view that the page chooses for an office.
pub fn view_of(tab: BrowserTab, office: Office) -> Placement {
  box = tab.bounding_box(map())
  routes = routes_among(office.present(), office.cord, office.day)
  framing.whole_office(office, routes, at(box.width, box.height))
}

// Where a place on the floor is on the canvas, when that has the page's own view of its office.
pub fn pixel_of(tab: BrowserTab, x: F64, y: F64) -> Vector {
  framing.on_canvas(view_of(tab, saved_office(tab)), at(x, y))
}

pub fn color_of(tab: BrowserTab, x: F64, y: F64) -> TestColor {
  pixel = pixel_of(tab, x, y)
  tab.color_at(map(), pixel.x, pixel.y)
}

pub const red = TestColor { r: 220, g: 36, b: 31, a: 255 }

pub fn point_at_floor(tab: BrowserTab, x: F64, y: F64) {
  pixel = pixel_of(tab, x, y)
  tab.point_at(map(), pixel.x, pixel.y)
}

// It waits first, so that the view has taken in the last change.
pub fn click_floor(
  tab: BrowserTab,
  x: F64,
  y: F64,
  with_finger: Bool = false,
  delay: Duration = 2s,
) {
  wait(delay)
  click_pixel(tab, map(), pixel_of(tab, x, y), with_finger: with_finger)
}

// The pixel is measured from the target's corner, and whatever is in front there gets the click.
pub fn click_pixel(tab: BrowserTab, target: Str, pixel: Vector, with_finger: Bool = false) {
  if with_finger {
    tab.finger_down(target, pixel.x, pixel.y)
    tab.finger_up()
  } else {
    tab.point_at(target, pixel.x, pixel.y)
    tab.pointer_down()
    tab.pointer_up()
  }
}

// The number in the map's description.
pub fn cubicle_count(tab: BrowserTab) -> Int? {
  tab.name_of(map()).split(' ').list().filter_map(word => word.to_int()).first()
}

// The stations in the list, from top to bottom.
pub fn names(tab: BrowserTab) -> List<Text> { tab.texts(css("li .name")) }

// What the toasts say, newest first.
pub fn messages(tab: BrowserTab) -> List<Text> {
  tab.texts(css(".toast")).map(text => text.replace(" ×", ""))
}
