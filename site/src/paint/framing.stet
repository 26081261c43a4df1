// Chooses how much of the picture to show, so that the view widens as the office grows.
import extra/gestures { Placement }
import ../rules/office { Office }
import ./vector { Vector, at, spot }

// The first day's view, which has the desk and the window in it.
const first_corner = at(20.0, -15.0)
const first_far_corner = at(68.0, 17.0)
const margin = 4.0

// The placement that fits all that has been built into a canvas of this size.
pub fn whole_office(office: Office, canvas: Vector) -> Placement {
  var corner = first_corner, far_corner = first_far_corner
  for point in office.present().map(cubicle => cubicle.center) + office.cord {
    place = spot(point)
    corner = at(min(corner.x, place.x - margin), min(corner.y, place.y - margin))
    far_corner = at(max(far_corner.x, place.x + margin), max(far_corner.y, place.y + margin))
  }

  size = far_corner - corner
  centered_on(corner + size / 2.0, min(canvas.x / size.x, canvas.y / size.y), canvas)
}

pub fn centered_on(center: Vector, scale: F64, canvas: Vector) -> Placement {
  origin = canvas / 2.0 - center * scale
  Placement { x: origin.x, y: origin.y, scale }
}

pub fn between(from: Placement, to: Placement, share: F64) -> Placement {
  origin = at(from.x, from.y).toward(at(to.x, to.y), share)
  Placement { x: origin.x, y: origin.y, scale: from.scale + (to.scale - from.scale) * share }
}

// The first view is 48 steps by 32, with its middle at (44, 1).
expect whole_office(Office(), at(960.0, 800.0)) == Placement { x: -400.0, y: 380.0, scale: 20.0 }
