// What a visitor can do to the office. Each press is decided in its window's turn, since another
// window may change the office before then.
import widgets/dialog
import ./additions
import ./camera
import ./day_clock
import ./notices
import ./recollection
import ./rules/grid { Point, floor }
import ./rules/siting
import ./rules/timetable { Phase }
import ./store

// Each try on the cord may search for a detour, so there are only a few.
const tries_on_cord = 4

// A cubicle can go up to `reach` from where it's asked for, so places this far apart leave no gap.
// The first is in row 4, so that the last is on the floor too, in row 54.
const spare_spacing = 2 * siting.reach
const first_spare_place = Point(5, 4)

pub action next_call() {
  overlap if running

  await end_recollection_and(() => {
    if store.office.has_rung { day_clock.begin_morning() }
    day_clock.begin_call(Phase.talking.start)
  })
}

// Builds at the first of these places that has room.
pub action build_near(points: List<Point>) {
  overlap if running

  await end_recollection_and(() => {
    for point in points {
      receipt = additions.new_receipt()
      cubicle = store.change(it => it.add_cubicle(point, receipt: receipt)) else continue
      additions.remember(cubicle)
      if cubicle.station is some(station) { notices.new_station(station, store.office) }
      return
    }

    notices.no_room()
  })
}

// Add a cubicle names no place, so this tries a few along the cord, and then the whole floor.
pub fn build_anywhere() {
  cord = store.office.cord
  on_cord = List.filled_by(tries_on_cord, _ => cord[Random.below(cord.size)])
  build_near(on_cord + floor.points().filter(is_spare_place))
}

fn is_spare_place(point: Point) -> Bool {
  point.x % spare_spacing == first_spare_place.x and point.y % spare_spacing == first_spare_place.y
}

// One that's refused is forgotten too, or a station would shut off all that were added before it.
pub action take_back() {
  overlap if running

  await end_recollection_and(() => {
    latest = additions.pop_latest() else return
    store.change(it => it.take_back(latest)) catch refusal {
      return notices.not_taken_back(refusal, additions.can_take_back)
    }

    notices.taken_back()
  })
}

pub fn start_again() {
  is_agreed = await dialog.confirm(
    "Go back to the first day?",
    detail: "Every station will go, along with the cubicles that you added.",
    accept: "Clear the floor",
    is_destructive: true,
  )
  if not is_agreed { return }

  is_done = await end_recollection_and(() => {
    store.clear()
    day_clock.reset()
  })

  if is_done { camera.show_all() }
}

// Does both once this window has its turn. If it doesn't get one, this does neither, says so, and
// returns false.
fn end_recollection_and(change: fn()) -> ignorable Bool {
  is_done = await store.in_turn(() => {
    recollection.close()
    change()
  })

  if not is_done { notices.office_busy() }
  is_done
}
