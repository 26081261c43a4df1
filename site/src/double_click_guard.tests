import test_tabs { BrowserTab, css, wait }
import ./helpers {
  click_floor, click_pixel, cubicle_count, desktop, map, messages, open_paused, phone,
  point_at_floor,
}

with test_tabs

// Two clicks on the middle of a button, wherever the second lands.
fn double_click(tab: BrowserTab, button: Str) {
  tab.hover(button)
  for pause in [150ms, 0ms] {
    tab.pointer_down()
    tab.pointer_up()
    wait(pause)
  }
}

test "a double click on Cancel leaves the office as it was" {
  set_time_limit(120s)
  tab = open_paused(calls: 21, size: (1280, 720))
  tab.click("Start again")
  wait(1s)
  double_click(tab, "Cancel")
  expect cubicle_count(tab) == 46 and messages(tab) == []
  expect not tab.is_visible("Back to today") and tab.is_disabled("Take it back")
}

test "a double click on Clear the floor leaves it clear, and a click a second later builds" {
  set_time_limit(120s)
  tab = open_paused(calls: 21, size: desktop)
  tab.click("Start again")
  wait(1s)
  double_click(tab, "Clear the floor")
  expect cubicle_count(tab) == 1
  click_floor(tab, 56.0, 7.0, delay: 1s)
  expect cubicle_count(tab) == 2
}

// A press on the map gives it the focus, and would end the recollection, begin another or build.
fn what_the_map_affects(tab: BrowserTab) -> (Bool, List<Text>, Int?) {
  (tab.is_focused(map()), tab.texts(css(".call")), cubicle_count(tab))
}

test "whatever is in front of the map, more presses on the spot do only what the first does" {
  set_time_limit(240s)
  (size, is_finger, gap) = each(
    ((1280, 720), false, 0ms),
    ((1280, 720), false, 450ms),
    (phone, true, 150ms),
    ((900, 400), true, 300ms),
  )
  tab = open_paused(calls: 1, size: size)
  tab.set_frame_rate(2)
  click_floor(tab, 60.0, 7.0)
  for (opener, button) in [
    ("Take it back", "Dismiss"), ("Zoom in", "Show all"), ("Start again", "Cancel"),
    ("Start again", "Clear the floor"),
  ] {
    tab.click(css("li button", showing: "Hello, It's Me"))
    tab.click(opener)
    wait(1s)
    box = tab.bounding_box(button)
    middle = at(box.width, box.height) / 2.0
    click_pixel(tab, button, middle, with_finger: is_finger)
    after_one = what_the_map_affects(tab)
    for drift in [2.0, 4.0] {
      wait(gap)
      click_pixel(tab, css("main"), at(box.x + drift, box.y) + middle, with_finger: is_finger)
      expect what_the_map_affects(tab) == after_one
    }

    wait(1s)
  }
}

test "a double click on the floor builds two, even just after a dialog's button" {
  set_time_limit(120s)
  tab = open_paused(calls: 1, size: desktop)
  tab.click("Start again")
  tab.click("Cancel")
  point_at_floor(tab, 60.0, 7.0)
  tab.double_click(map())
  expect cubicle_count(tab) == 3
}
