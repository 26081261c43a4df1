// Draws the red line's stations and their names.
import math { tau }
import ../rules/cubicle { Cubicle }
import ../rules/red_line
import ./color { Inks, cord_red, navy, white }
import ./pen { Lettering, Pen, in_two_lines }
import ./vector { Patch, Vector, at, spot }

const terminus = spot(red_line.window)
const terminus_sign = Patch { corner: terminus + at(1.7, -0.9), size: at(13.0, 1.8) }

// The outer edge of each kind of ring, in steps, and how much one grows when it's pointed at.
const interchange_radius = 0.64
const open_radius = 0.54
const unopened_radius = 0.65
const pointed_at_scale = 1.3
const terminus_scale = 1.3

// A touch that's this near to a platform counts as being on its ring.
pub const largest_ring_radius = 0.85

expect [interchange_radius, open_radius, unopened_radius].all(
  radius => radius * pointed_at_scale <= largest_ring_radius
)

expect interchange_radius * terminus_scale <= largest_ring_radius

// The story's stations get a ring. A visitor's gets a smaller, red one, which is dashed till it
// opens.
pub fn draw_platform(
  pen: Pen,
  cubicle: Cubicle,
  is_open: Bool = true,
  is_pointed_at: Bool = false,
) {
  center = spot(cubicle.platform() else return)
  scale = if is_pointed_at { pointed_at_scale } else { 1.0 }
  if cubicle.is_in_story() {
    draw_interchange(pen, center, center, scale: scale)
  } else if is_open {
    pen.disc(center, open_radius * scale, cord_red)
    pen.disc(center, 0.3 * scale, white)
  } else {
    // The white goes outside the dashes too, or they'd run into the cord.
    pen.disc(center, unopened_radius * scale, white)
    radius = 0.46 * scale
    sixth = tau * radius / 6.0
    pen.dashed(0.3 * sixth, 0.7 * sixth, () => pen.ring(center, radius, 0.17 * scale, cord_red))
  }
}

// Ripples spread from the station whose call is on.
pub fn draw_ringing(pen: Pen, cubicle: Cubicle, seconds: F64) {
  center = spot(cubicle.platform() else return)
  for head_start in [0.0, 0.5] {
    spread = (0.5 * seconds + head_start).floor_mod(1.0)
    pen.disc(center, 0.7 + 2.0 * spread, cord_red.faded(0.3 * (1.0 - spread)))
  }
}

// A ring, which is stretched if its two ends are apart.
pub fn draw_interchange(pen: Pen, from: Vector, to: Vector, scale: F64 = 1.0) {
  for (radius, color) in [(interchange_radius * scale, navy), (0.42 * scale, white)] {
    reach = at(radius, radius)
    pen.box(from - reach, to - from + reach * 2.0, color, radius: radius)
  }
}

pub fn draw_name(
  pen: Pen,
  cubicle: Cubicle,
  inks: Inks,
  is_open: Bool = true,
  is_lit: Bool = false,
) {
  (some(station), some(area)) = (cubicle.station, cubicle.label_area()) else return
  lines = in_two_lines(station.name, 12)
  rows = F64(area.bottom - area.top + 1)
  ink = if is_lit { cord_red.blend(white, 0.4 * inks.darkness) } else { inks.text }
  var style = Lettering {
    size: min(1.04, (rows - 0.1) / F64(lines.size)),
    color: if is_open {
      ink
    } else {
      ink.blend(inks.paper, if is_lit { 0.12 } else { 0.33 })
    },
    weight: if cubicle.is_in_story() { 600 } else { 400 },
    halo: inks.paper.faded(0.8),
    max_width: F64(area.right - area.left) + 0.4,
  }

  var origin = at(F64(area.left + area.right), F64(area.top + area.bottom)) / 2.0
  if area.left > station.platform.x {
    style.align = :left
    origin.x = F64(area.left)
  } else if area.right < station.platform.x {
    style.align = :right
    origin.x = F64(area.right)
  } else {
    spare = (rows - F64(lines.size) * style.size) / 2.0
    origin.y += min(0.15, spare) * (origin.y - F64(station.platform.y)).sign()
  }

  pen.write_lines(lines, origin, style.size, style)
}

pub fn draw_terminus(pen: Pen, inks: Inks) {
  draw_interchange(pen, terminus, terminus, scale: terminus_scale)
  pen.box(
    terminus_sign.corner,
    terminus_sign.size,
    navy.blend(inks.partition, inks.darkness),
    radius: 0.2,
  )
  pen.write("Change Here for Mum", terminus_sign.middle() + at(0.0, 0.05), Lettering {
    size: 1.1,
    color: white,
    max_width: 12.0,
  })
}

// Whether a place is on the terminus's sign, or within `reach` of the middle of its ring.
pub fn is_at_terminus(place: Vector, reach: F64) -> Bool {
  terminus_sign.has(place) or (place - terminus).length() <= reach
}
