import test_tabs { TestColor, wait }
import ./helpers { color_of, open_after_calls, open_office, red }

with test_tabs

test "Martin is at the window by the end of his call, and gone at night" {
  set_time_limit(120s)
  face = TestColor { r: 242, g: 198, b: 164, a: 255 }
  tab = open_after_calls(1)
  expect color_of(tab, 0, 30.0, 8.4) == face and color_of(tab, 0, 50.0, -1.6) != face
  tab.click("Play")
  wait(8s)
  expect color_of(tab, 0, 30.0, 8.4) != face and color_of(tab, 0, 50.0, -1.6) == face
  wait(4s)
  expect color_of(tab, 0, 50.0, -1.6) != face
}

test "the window shows the weather that he tells her about" {
  set_time_limit(120s)
  sun = TestColor { r: 255, g: 223, b: 107, a: 255 }
  tab = open_after_calls(3)
  expect color_of(tab, 2, 42.3, -10.6) == sun
  tab.click("Previous station")
  wait(1s)
  expect tab.is_visible("Grey all over, like the lid's on.")
    and color_of(tab, 2, 42.3, -10.6) != sun
}

test "zooming in moves the map, and it can be put back" {
  set_time_limit(120s)
  tab = open_after_calls(1)
  tab.click("Zoom in")
  wait(2s)
  expect color_of(tab, 0, 42.0, 11.0) != red
  tab.click("Show all")
  wait(3s)
  expect color_of(tab, 0, 42.0, 11.0) == red
}

test "nothing that's done at random breaks the page" {
  set_time_limit(240s)
  open_office().run_random_steps(30)
}
