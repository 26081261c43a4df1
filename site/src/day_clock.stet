// This window's time of day, which brings each call and each morning as it plays.
import ./recollection
import ./rules/calendar { last_day }
import ./rules/timetable { Phase, day_length }
import ./store

// On the express the nights are faint, or the screen would flash.
pub table Pace | label: Str | speed: F64 | night_depth: F64 {
  stopping     | "Stopping" | 1.0        | 1.0
  fast         | "Fast"     | 3.0        | 1.0
  express      | "Express"  | 9.0        | 0.12
}

// The last day never ends. It leaves him at the window.
const closing_time = Phase.at_window.end() - 0.1
const reading_time = 8s

pub var seconds = 0.0
pub var pace = Pace.stopping
pub var is_paused = Window.matches_media("(prefers-reduced-motion: reduce)")

// Rain falls and clouds drift by this clock, whatever the pace.
pub var ambient_seconds = 0.0

pub live phase = Phase.at(@seconds)
pub live has_last_call_begun = store.day == last_day and store.office.has_rung

// The clock is set as the page opens, and again each day, whichever window began it.
task start_the_day {
  restart on store.day

  reset()
}

// Goes back to the morning, or to the start of the call if he has rung.
pub fn reset() {
  @seconds = if store.office.has_rung { Phase.talking.start } else { 0.0 }
}

// After another window's change, this one's clock may be on the wrong side of lunch.
pub fn catch_up() {
  if store.office.has_rung != (@seconds >= Phase.talking.start) { reset() }
}

// The story is at rest once the last day has stood still, at its end or paused, for long enough to
// read what he's saying.
pub var is_at_rest = false
live time_on_last_day = if store.day == last_day { some(@seconds) } else { none }

task come_to_rest {
  restart on @time_on_last_day

  @is_at_rest = false
  if @time_on_last_day is none { return }
  await sleep(reading_time)
  @is_at_rest = true
}

pub fn set_pace(to: Pace) { @pace = to }

pub fn toggle_pause() {
  @is_paused = not @is_paused
  if not @is_paused { recollection.close() }
}

// At the call and at the morning, the clock stands until the office has been changed.
pub fn tick(elapsed: F64) {
  if @is_paused { return }
  @ambient_seconds += elapsed
  if recollection.station is not none { return }

  var later = @seconds + elapsed * @pace.speed
  if store.day == last_day { later = min(later, closing_time) }
  due = if store.office.has_rung { day_length } else { Phase.talking.start }
  if later < due { @seconds = later } else { move_on(later) }
}

// If two windows get there together, only one day passes. If there's no turn, the next frame asks
// again.
action move_on(to: F64) {
  skip if running

  from = (store.day, store.office.has_rung)
  _ = await store.in_turn(() => {
    if (store.day, store.office.has_rung) != from { return }
    if store.office.has_rung { begin_morning() } else { begin_call(to) }
  })
}

// These two change the office, so they need a turn.
pub fn begin_morning() {
  @seconds = 0.0
  store.change(it => it.next_morning())
}

pub fn begin_call(time: F64) {
  @seconds = time
  store.ring()
}
