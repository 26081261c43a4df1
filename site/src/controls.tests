import json
import test_tabs { css }
import ./helpers { click_floor, cubicle_count, open_paused, phone }
import ./rules/office { office_after_calls }

with test_tabs

fn bar_buttons(onward: Str) -> List<Text> {
  ["Play", "Stopping", "Fast", "Express", "Add a cubicle", "Take it back", onward]
}

test "on a phone every control is in sight and clear of the others, and a tap is taken back" {
  set_time_limit(120s)
  tab = open_paused(calls: 21, size: phone)
  click_floor(tab, 66.0, 17.0, with_finger: true)
  expect cubicle_count(tab) == 47

  // On a phone, Save the map and Start again are at the foot of the list, which scrolls.
  others: List<Text> = ["Zoom in", "Zoom out", "Show all", "Previous station", "Next station"]
  boxes = (bar_buttons("Next call") + others).map(label => tab.bounding_box(label))
  for i, box in boxes {
    (right, bottom) = (box.x + box.width, box.y + box.height)
    expect 0.0 <= box.x < right <= 390.0 and 0.0 <= box.y < bottom <= 800.0
    for it in boxes[..i] {
      expect right <= it.x
        or it.x + it.width <= box.x
        or bottom <= it.y
        or it.y + it.height <= box.y
    }
  }

  expect not tab.overflows_horizontally(css("html"))
  tab.tap("Take it back")
  expect cubicle_count(tab) == 46
}

test "the bar's buttons stay on one row, and Take it back has its words only where there's room" {
  set_time_limit(120s)
  tab = open_paused(saved: json.encode(office_after_calls(40)))
  for (width, height) in [(340, 700), (360, 740), (667, 375), (1280, 800), (1321, 800)] {
    tab.resize(width, height)
    boxes = bar_buttons("Read down the line").map(label => tab.bounding_box(label))
    expect boxes.all(it => it.y < boxes[0].y + boxes[0].height)
    expect tab.is_visible(css(".take-back span")) == (width > 1320)
  }
}
