import test_tabs { css }
import ./helpers { agree_to_start_again, cubicle_count, desktop, names, open_paused }

with test_tabs

test "Add a cubicle ends a recollection, and builds one that can be taken back" {
  set_time_limit(120s)
  tab = open_paused(calls: 3, size: desktop)
  tab.click(css("li button", showing: "Did You Eat"))
  expect tab.is_visible("Back to today") and cubicle_count(tab) == 6
  tab.click("Add a cubicle")
  expect not tab.is_visible("Back to today") and cubicle_count(tab) == 7
  expect tab.texts(css(".call h2")) == ["Mind the Ice"] and tab.is_enabled("Take it back")
}

test "Start again asks first" {
  tab = open_paused(calls: 3)
  tab.click("Previous station")
  tab.click("Start again")
  tab.click("Cancel")
  expect names(tab).size == 3
  agree_to_start_again(tab)
  expect names(tab) == [] and cubicle_count(tab) == 1 and tab.is_visible("Nearly lunchtime")
}

test "every point of the floor is within reach of a place that Add a cubicle tries" {
  places = floor.points().filter(is_spare_place)
  expect places.size == 54
  expect floor.points().all(point => places.any(place => place.steps_to(point) <= siting.reach))
}
