// The office's state, and the passing of its days.
import ./recollection
import ./rules/calendar { last_day }
import ./rules/cubicle { Cubicle }
import ./rules/grid { Point }
import ./rules/office { Office }
import ./rules/routes { routes_in }
import ./rules/timetable { Phase, day_length }

// On the express the nights are faint, or the screen would flash.
pub table Pace | label: Str | speed: F64 | night_depth: F64 {
  stopping     | "Stopping" | 1.0        | 1.0
  fast         | "Fast"     | 3.0        | 1.0
  express      | "Express"  | 9.0        | 0.12
}

// The last day never ends. It leaves him at the window.
const closing_time = Phase.at_window.end() - 0.1

pub var office = Office()
pub var seconds = 0.0
pub var pace = Pace.stopping
pub var is_paused = Window.matches_media("(prefers-reduced-motion: reduce)")

// Rain falls and people stroll by this clock, whatever the pace.
pub var ambient_seconds = 0.0

// The office before its latest change, and the seconds since, by which the change is animated.
pub var before = Office()
pub var lines_before = List<List<Point>>()
pub var changed_for = 0.0

pub live colleagues_lines = routes_in(@office)
pub live phase = Phase.at(@seconds)
pub live has_last_call_begun = @office.day == last_day and @office.has_rung

pub fn set_pace(to: Pace) { @pace = to }

pub fn toggle_pause() {
  @is_paused = not @is_paused
  if not @is_paused { recollection.close() }
}

pub fn tick(elapsed: F64) {
  @changed_for += elapsed * @pace.speed
  if @is_paused { return }
  @ambient_seconds += elapsed
  if recollection.station is none { pass_time(elapsed) }
}

fn pass_time(elapsed: F64) {
  @seconds += elapsed * @pace.speed
  if @office.day == last_day { @seconds = min(@seconds, closing_time) }
  if @seconds >= Phase.talking.start and not @office.has_rung { @office.ring() }
  if @seconds >= day_length { next_morning() }
}

fn next_morning() {
  @before = @office
  @lines_before = @colleagues_lines
  @changed_for = 0.0
  @seconds = 0.0
  @office.next_morning()
}

pub fn skip_to_next_call() {
  if @has_last_call_begun { return }
  recollection.close()
  if @office.has_rung { next_morning() }
  @seconds = Phase.talking.start
  @office.ring()
}

pub fn add_cubicle(wanted: Point) -> Cubicle? {
  (was, lines) = (copy @office, copy @colleagues_lines)
  added = try @office.add_cubicle(wanted)
  @before = was
  @lines_before = lines
  @changed_for = 0.0
  added
}
