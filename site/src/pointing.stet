// Where a mouse, a finger or Enter is aiming on the map, and what a click there does.
import extra/gestures
import widgets/toasts
import ./camera
import ./paint/vector { Vector, at }
import ./presses
import ./recollection
import ./rules/office { Office }
import ./store
import ./target { Target, target_among }

var pointers = gestures.Pointers.new()

// A mouse rests on a pixel of the canvas, since the map can move and change under it. Enter points
// at the middle, wherever that now is.
type Aim = mouse(Vector) | middle | nowhere
var aim = Aim.nowhere

live aimed_pixel = match @aim {
  :mouse(pixel) => some(pixel)
  :middle => some(camera.size / 2.0)
  :nowhere => none
}

pub live hovered = if @aimed_pixel is some(pixel) { target_at(pixel) } else { Target.nothing }

// The office as a click would leave it, once the mouse has rested for a moment.
pub var preview: Office? = none

task look_ahead {
  restart on @hovered, store.office.cubicles, store.office.day, recollection.station

  @preview = none
  if recollection.station is not none { return }
  :carpet(point) = @hovered else return
  await sleep(120ms)
  var office = copy store.office
  if office.add_cubicle(point) is not none { @preview = office }
}

pub fn press(event: PointerEvent) {
  if event.button == 0 { @pointers.press(event) }
}

pub fn move(event: PointerEvent) {
  if @pointers.move(event) is some(motion) {
    camera.follow(motion)
    leave()
  } else if not event.touch {
    @aim = :mouse(at(event.x, event.y))
  }
}

pub fn leave() { @aim = :nowhere }

// Resizing the window can take the map from under a mouse, and Enter goes on pointing.
pub fn mouse_left() {
  if @aim is :mouse(_) { leave() }
}

pub fn cancel(event: PointerEvent) { @pointers.cancel(event) }

pub fn lift(event: PointerEvent) {
  if @pointers.lift(event) { click(at(event.x, event.y)) }
}

// The first press points at the middle of the view, as a resting mouse would, and the next clicks.
pub fn press_enter() {
  if @aimed_pixel is some(pixel) { return click(pixel) }
  @aim = :middle
  toasts.show("Bring a place to the middle with the arrow keys, and press Enter again.")
}

// A station is there for good, so the click that ends a recollection doesn't also build one.
fn click(pixel: Vector) {
  leave()
  match target_at(pixel) {
    :station(station) => recollection.open(station)
    :carpet(point) if recollection.station is none => presses.build_near([point])
    else => recollection.close()
  }
}

fn target_at(pixel: Vector) -> Target {
  place = camera.place_under(pixel)
  target_among(store.office.stations(), store.office.day, place, camera.placement.scale)
}
