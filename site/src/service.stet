// The office's state, and the passing of its days.
import storage
import ./additions
import ./notices
import ./recollection
import ./rules/calendar { last_day }
import ./rules/cubicle { Cubicle }
import ./rules/grid { Point }
import ./rules/office { Office }
import ./rules/routes { routes_among }
import ./rules/timetable { Phase, day_length }
import ./transition
import ./turns

// On the express the nights are faint, or the screen would flash.
pub table Pace | label: Str | speed: F64 | night_depth: F64 {
  stopping     | "Stopping" | 1.0        | 1.0
  fast         | "Fast"     | 3.0        | 1.0
  express      | "Express"  | 9.0        | 0.12
}

// The last day never ends. It leaves him at the window.
const closing_time = Phase.at_window.end() - 0.1
const reading_time = 8s
const save_key = "office"

// Stations keep their names for good, so the office outlasts a reload.
live saved = storage.slot(save_key, Office(), on.outside_change: catch_up())
var has_started_again = false

pub live office = @saved.value
pub var seconds = starting_time(@office)
pub var pace = Pace.stopping
pub var is_paused = Window.matches_media("(prefers-reduced-motion: reduce)")

// Rain falls and clouds drift by this clock, whatever the pace.
pub var ambient_seconds = 0.0

// The routes take a while to find, so they follow just the parts of the office that they depend on.
live day = @office.day
live cubicles = @office.present()
live cord = @office.cord
pub live routes = routes_among(@cubicles, @cord, @day)

pub live phase = Phase.at(@seconds)
pub live has_last_call_begun = @day == last_day and @office.has_rung

// The story is at rest once the last day has stood still, at its end or paused, for long enough to
// read what he's saying.
pub var is_at_rest = false
live time_on_last_day = if @day == last_day { some(@seconds) } else { none }

task come_to_rest {
  restart on @time_on_last_day

  @is_at_rest = false
  if @time_on_last_day is none { return }
  await sleep(reading_time)
  @is_at_rest = true
}

fn starting_time(of: Office) -> F64 {
  if of.has_rung { Phase.talking.start } else { 0.0 }
}

// Whichever tab began the day, this one's clock starts over.
task start_the_day {
  restart on @day

  @seconds = starting_time(@office)
}

// Another tab has changed the office, so this one's clock may be on the wrong side of lunch.
fn catch_up() {
  if recollection.station is some(it) and not recollection.line.has(it) { recollection.close() }
  transition.cut()
  if @office.has_rung != (@seconds >= Phase.talking.start) { @seconds = starting_time(@office) }
}

// Only opening the page can lose an office, since a tab that has one keeps it if the save goes bad.
task report_lost_office {
  run while not @has_started_again

  if @saved.is_unreadable { await notices.office_lost() }
}

pub fn set_pace(to: Pace) { @pace = to }

pub fn toggle_pause() {
  @is_paused = not @is_paused
  if not @is_paused { recollection.close() }
}

pub fn tick(elapsed: F64) {
  transition.tick(elapsed * @pace.speed)
  if @is_paused { return }
  @ambient_seconds += elapsed
  if recollection.station is none { pass_time(elapsed) }
}

// At the call and at the morning, the clock stands until the office has been changed.
fn pass_time(elapsed: F64) {
  var later = @seconds + elapsed * @pace.speed
  if @day == last_day { later = min(later, closing_time) }
  due = if @office.has_rung { day_length } else { Phase.talking.start }
  if later < due { @seconds = later } else { move_on(later) }
}

// If two tabs get there together, only one day passes. If there's no turn, the next frame asks
// again.
action move_on(to: F64) {
  skip if running

  from = (@day, @office.has_rung)
  _ = await turns.in_turn(() => {
    @saved.read_again()
    if (@day, @office.has_rung) != from { return }
    if @office.has_rung { next_morning() } else { ring(to) }
  })
}

// What a press does is decided in its turn, since another tab may change the office before then.
fn change_or_refuse(change: fn()) -> ignorable Bool {
  is_done = await turns.in_turn(() => {
    @saved.read_again()
    recollection.close()
    change()
  })

  if not is_done { notices.office_busy() }
  is_done
}

fn ring(time: F64) {
  @seconds = time
  @saved.change(it => it.ring())
}

fn next_morning() {
  @seconds = 0.0
  transition.animate(() => @saved.change(it => it.next_morning()))
}

pub action skip_to_next_call() {
  overlap if running

  await change_or_refuse(() => {
    if @office.has_rung { next_morning() }
    ring(Phase.talking.start)
  })
}

// Builds at the first of these places that has room.
pub action build_near(points: List<Point>) {
  overlap if running

  await change_or_refuse(() => {
    for point in points {
      cubicle = add_cubicle(point) else continue
      if cubicle.station is some(station) { notices.new_station(station, @office) }
      return
    }

    notices.no_room()
  })
}

fn add_cubicle(wanted: Point) -> Cubicle? {
  receipt = additions.new_receipt()
  added =
    try transition.animate(() => @saved.change(it => it.add_cubicle(wanted, receipt: receipt)))
  additions.remember(added)
  added
}

pub action take_back() {
  overlap if running

  await change_or_refuse(() => take_back_latest())
}

// One that's refused is forgotten too, or a station would shut off all that were added before it.
fn take_back_latest() {
  latest = additions.pop_latest() else return
  transition.animate(() => @saved.change(it => it.take_back(latest))) catch refusal {
    return notices.not_taken_back(refusal, additions.can_take_back)
  }

  notices.taken_back()
}

pub fn start_again() -> Bool { await change_or_refuse(() => clear_the_floor()) }

fn clear_the_floor() {
  @has_started_again = true

  // The slot doesn't save an office that it's already showing, which would leave a damaged save.
  if @saved.is_unreadable { _ = Storage.set(:local, save_key, none) }
  @saved.set(Office())
  transition.cut()
  @seconds = 0.0
}
