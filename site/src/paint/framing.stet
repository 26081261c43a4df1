// Chooses how much of the picture to show, so that the view widens as the office grows.
import extra/gestures { Placement }
import ../rules/grid { Area, Point }
import ../rules/office { Office }
import ../rules/staff { arrived_by }
import ./vector { Vector, at, spot }

// The first day's view, which has the desk and the window in it.
const first_corner = at(20.0, -15.0)
const first_far_corner = at(68.0, 17.0)
const margin = 4

// The widest view, which has every wall in it.
const last_corner = at(-3.0, -15.0)
const last_far_corner = at(93.0, 58.0)

// The zoom buttons lie over this many pixels of the canvas's bottom right corner.
const room_for_buttons = at(112.0, 40.0)

// The placement that fits all the cubicles, lines and names into a canvas of this size.
pub fn whole_office(office: Office, routes: [List<Point>?], canvas: Vector) -> Placement {
  track = office.cord + routes.flat_map(route => route else [])
  names = name_areas(office).map(area => area.grown(1))
  points = office.present().map(cubicle => cubicle.center) + track
  var corner = first_corner, far_corner = first_far_corner
  for area in points.map(point => Area.around(point, margin)) + names {
    corner = at(min(corner.x, F64(area.left)), min(corner.y, F64(area.top)))
    far_corner = at(max(far_corner.x, F64(area.right)), max(far_corner.y, F64(area.bottom)))
  }

  // The map only moves up for the buttons if they would hide some of it, and there's room above.
  filled = fitting(corner, far_corner, canvas)
  inked = track.map(point => Area.around(point, 1)) + names
  above_buttons = canvas - at(0.0, room_for_buttons.y)
  if above_buttons.y > 0.0 and inked.any(area => is_behind_buttons(filled, area, canvas)) {
    fitting(corner, far_corner, above_buttons)
  } else {
    filled
  }
}

// A haunt keeps its name on the map after its line has left it.
fn name_areas(office: Office) -> List<Area> {
  office.present().filter_map(cubicle => cubicle.label_area())
    + arrived_by(office.day).flat_map(it => [it.errand.area(), it.haunt.area()])
}

fn is_behind_buttons(placement: Placement, area: Area, canvas: Vector) -> Bool {
  gap = canvas - on_canvas(placement, at(F64(area.right), F64(area.bottom)))
  gap.x < room_for_buttons.x and gap.y < room_for_buttons.y
}

pub fn whole_floor(canvas: Vector) -> Placement { fitting(last_corner, last_far_corner, canvas) }

// Any width that's left over shows more of the floor before it shows what's outside the walls.
fn fitting(corner: Vector, far_corner: Vector, canvas: Vector) -> Placement {
  size = far_corner - corner
  scale = min(canvas.x / size.x, canvas.y / size.y)
  half_width = min(canvas.x / scale, last_far_corner.x - last_corner.x) / 2.0
  var center = corner + size / 2.0
  center.x = min(max(center.x, last_corner.x + half_width), last_far_corner.x - half_width)
  centered_on(center, scale, canvas)
}

pub fn centered_on(center: Vector, scale: F64, canvas: Vector) -> Placement {
  origin = canvas / 2.0 - center * scale
  Placement { x: origin.x, y: origin.y, scale }
}

// The middle of the canvas stays on the picture, so that it can't be dragged away and lost.
pub fn kept_in_sight(placement: Placement, canvas: Vector) -> Placement {
  (x, y) = placement.point_under(canvas.x / 2.0, canvas.y / 2.0)
  middle = at(x.clamp(last_corner.x, last_far_corner.x), y.clamp(last_corner.y, last_far_corner.y))
  centered_on(middle, placement.scale, canvas)
}

pub fn on_canvas(placement: Placement, place: Vector) -> Vector {
  at(placement.x, placement.y) + place * placement.scale
}

pub fn shows(placement: Placement, place: Vector, canvas: Vector) -> Bool {
  pixel = on_canvas(placement, place)
  0.0 <= pixel.x <= canvas.x and 0.0 <= pixel.y <= canvas.y
}

// This jumps the last fraction of a pixel, so that the view comes to rest.
pub fn between(from: Placement, to: Placement, share: F64) -> Placement {
  corners = [last_corner, last_far_corner]
  if corners.all(it => (on_canvas(to, it) - on_canvas(from, it)).length() < 0.5) { return to }
  origin = at(from.x, from.y).toward(at(to.x, to.y), share)
  Placement { x: origin.x, y: origin.y, scale: from.scale + (to.scale - from.scale) * share }
}

// The first view is 48 steps by 32, with its middle at (44, 1).
expect whole_office(Office(), [], at(960.0, 800.0))
  == Placement { x: -400.0, y: 380.0, scale: 20.0 }

expect kept_in_sight(Placement { x: 9000.0, y: 0.0, scale: 10.0 }, at(200.0, 200.0)).x == 130.0
