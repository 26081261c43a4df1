import test_tabs { BrowserTab, TestColor, becomes_true, css, open_blank_tab, wait }
import ./helpers {
  click_floor, color_of, desktop, make_calls, map, messages, open_office, open_paused, red,
}

with test_tabs

test "the first visit in README.md goes as it says" {
  set_time_limit(120s)
  tab = open_office()
  wait(5s)
  tab.click("Pause")
  expect tab.texts(css(".call h2, .call .date"))
    == ["Hello, It's Me", "Monday 3 October 1994 · Rain"]

  // These are the foot, the middle and the top of the slope.
  (x, y) = each((44.0, 11.0), (47.0, 8.0), (50.0, 5.0))
  click_floor(tab, x, y)
  expect messages(tab) == ["New station: What Lunchtime's For, opens December 1999"]

  make_calls(tab, 2)
  expect tab.texts(css(".call h2")) == ["Mind the Ice"]

  tab.click(css("li button", showing: "Did You Eat"))
  expect tab.is_visible("Never mind that. Did you eat?")
    and tab.is_visible("Held while you remember")

  for button in ["Back to today", "Play"] { tab.click(button) }
  wait(15s)
  expect tab.is_visible("Friday 3 March 1995")
}

test "a day goes from morning to the night service, and then more cubicles come" {
  set_time_limit(120s)
  tab = open_office()
  expect tab.name_of(map()).contains("with 1 cubicle.")
  expect tab.texts(css(".today > *")) == ["Monday 3 October 1994", "Morning deliveries"]
  wait(5s)
  expect tab.is_visible("Lunchtime call") and color_of(tab, 60.0, 10.0).r > 230
  wait(11s)
  expect tab.is_visible("Night service") and color_of(tab, 60.0, 10.0).r < 40
  wait(3s)
  expect tab.texts(css(".today > *")) == ["Thursday 24 November 1994", "Morning deliveries"]
  expect tab.name_of(map()).contains("with 3 cubicles.")
}

test "the cord is drawn straight at first, and then round the cubicle that lands on it" {
  tab = open_paused()
  expect color_of(tab, 33.0, 11.0) == red and color_of(tab, 31.0, 12.0) != red
  make_calls(tab, 2)
  wait(3s)
  expect color_of(tab, 33.0, 11.0) != red and color_of(tab, 31.0, 12.0) == red
  expect color_of(tab, 50.0, 3.0) == red
}

test "Pause stops the day, and the express takes two seconds over one" {
  tab = open_paused()
  expect tab.is_visible("Morning deliveries")
  tab.click("Express")
  tab.click("Play")
  wait(5s)
  expect tab.is_visible("Tuesday 10 January 1995")
}

test "the page waits to be played for someone who has asked for less motion" {
  tab = open_blank_tab()
  tab.set_reduced_motion(true)
  tab.visit("/")
  expect tab.is_visible("Play")
}

test "the tree in the window turns with the seasons" {
  set_time_limit(120s)
  tab = open_paused(calls: 1)
  october = color_of(tab, 35.4, -8.6)
  expect october.r > october.g and october.g > october.b
  make_calls(tab, 5)
  wait(3s)
  june = color_of(tab, 35.4, -8.6)
  expect june.g > june.r + 40 and june.g > june.b + 40
}

test "Anita's line goes to the fax, until she reroutes it by the window to Martin's desk" {
  set_time_limit(120s)
  purple = TestColor { r: 155, g: 58, b: 150, a: 255 }
  tab = open_paused(calls: 8)
  expect color_of(tab, 32.0, 20.0) == purple and color_of(tab, 35.0, 5.0) != purple
  tab.click("Next call")
  wait(3s)
  expect color_of(tab, 32.0, 20.0) != purple and color_of(tab, 35.0, 5.0) == purple
}

fn save_the_map(tab: BrowserTab) {
  count = tab.downloads().size
  tab.click("Save the map")
  expect becomes_true(20s, () => tab.downloads().size == count + 1)
}

test "the map is saved as a large picture" {
  tab = open_paused(calls: 2)
  save_the_map(tab)
  png = tab.downloads()[0].body
  expect png[1..4] == "PNG".bytes and png.be32(16) == 2880 and png.be32(20) == 2190
}

test "the page fits a phone" {
  tab = open_paused(calls: 2, size: (340, 700))
  expect not tab.overflows_horizontally(css("html, .controls, .panel"))
}

test "the saved picture is the same while a call is recalled, zoomed in, and at night" {
  set_time_limit(240s)
  tab = open_paused(calls: 21, size: desktop)
  save_the_map(tab)

  tab.click(css("li button", showing: "Mind the Ice"))
  tab.click("Zoom in")
  wait(2s)
  save_the_map(tab)

  tab.click("Play")
  wait(12.3s)
  tab.click("Pause")
  expect tab.texts(css(".today > *")) == ["Monday 9 June 1997", "Night service"]
  save_the_map(tab)

  pictures = tab.downloads()
  expect pictures.all(it => it.name == "change-here-for-mum.png" and it.body == pictures[0].body)
}
