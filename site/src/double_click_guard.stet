// A dialog or a message goes at the first half of a double click, and the rest lands on the map.
// This keeps that from counting as a press there.
import ./paint/vector { at }

// A press that's within this many milliseconds and pixels of the last is part of one double click.
const double_click_time = 700.0
const double_click_reach = 40.0

// The latest part of a click that began in front of the map.
var latest: PointerEvent? = none

// Goes round whatever can be in front of the map.
pub view InFrontOfMap(children: view()) {
  <div on.pointerup={@latest = event}>children()</div>
}

// Whether the map should ignore this pointerdown. If so, the time and the distance are measured
// from it next, so that a third click is ignored as the second was.
pub fn absorbs(event: PointerEvent) -> Bool {
  if not is_left_over(event) { return false }
  @latest = event
  true
}

// The browser gives the map the focus on a mousedown, even if the map ignored its pointerdown.
pub fn keep_focus_away(event: PointerEvent) {
  if is_left_over(event) { event.prevent_default() }
}

fn is_left_over(event: PointerEvent) -> Bool {
  last = @latest else return false
  drift = at(event.client_x - last.client_x, event.client_y - last.client_y)
  event.time_stamp - last.time_stamp < double_click_time and drift.length() < double_click_reach
}
