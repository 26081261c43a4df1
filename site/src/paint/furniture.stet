// Draws the floor and its cubicles, from above.
import browser
import math { tau }
import ../rules/cubicle { Cubicle }
import ../rules/grid { floor }
import ../rules/red_line
import ./color { Color, Inks, hex, white }
import ./pen { Pen }
import ./people
import ./vector { Vector, at, outline, spot }

const room = outline(at(-1.5, -1.0), at(F64(floor.right) + 3.0, F64(floor.bottom) + 2.5))

// The carpet is banded like a map's fare zones, by how far it is from the window.
pub fn draw_floor(pen: Pen, inks: Inks) {
  pen.clipped(room, () => {
    for zone in reverse 1..=5 {
      color = if zone % 2 == 0 { inks.carpet } else { inks.paper }
      pen.polygon(octagon(spot(red_line.window) - at(5.0, 0.0), 16.0 * F64(zone)), color)
    }
  })

  pen.line(room, 0.3, inks.partition)
}

fn octagon(center: Vector, radius: F64) -> List<Vector> {
  List.filled_by(8, i => {
    angle = (F64(i) + 0.5) * tau / 8.0
    center + at(angle.cos(), angle.sin()) * radius
  })
}

// A cubicle is lowered into place as `landed` goes from 0 to 1. Its worker fades in with
// `occupied`.
pub fn draw_cubicle(
  pen: Pen,
  cubicle: Cubicle,
  inks: Inks,
  walls: Color? = none,
  landed: F64 = 1.0,
  occupied: F64 = 0.0,
) {
  height = (1.0 - landed) * (1.0 - landed)
  center = spot(cubicle.center) - at(0.0, 3.0 * height)
  variety = cubicle.center.x * 7 + cubicle.center.y * 13
  shirt = hex([0x7f93b8, 0xb88f8a, 0x8aa896, 0x6d7590][variety.floor_mod(4)])
  pen.place(center, scale: 1.0 + height, opacity: landed, () => {
    pen.context.rotate(F64(quarter_turns(cubicle)) * tau / 4.0)
    draw_booth(pen, walls else inks.partition, inks)
    draw_belongings(pen, variety, inks)
    pen.place(
      Vector {},
      opacity: occupied,
      () => people.draw_seated(pen, people.worker(variety / 3, shirt)),
    )
  })
}

// A station's cubicle opens toward its platform.
fn quarter_turns(cubicle: Cubicle) -> Int {
  claim never panics

  platform = cubicle.platform() else return 2 * (cubicle.center.y % 2)
  match (platform.y - cubicle.center.y).sign() {
    1 => 0
    -1 => 2
    else => if platform.x < cubicle.center.x { 1 } else { 3 }
  }
}

fn draw_booth(pen: Pen, accent: Color, inks: Inks) {
  pen.box(at(-1.25, -1.25), at(2.5, 2.5), inks.cubicle.blend(accent, 0.08))
  pen.box(at(-1.2, -1.2), at(2.4, 1.05), inks.desk)
  pen.box(
    at(-0.45, -1.0),
    at(0.9, 0.42),
    hex(0x596078).blend(hex(0x7fe0d0), inks.darkness),
    radius: 0.1,
  )
  pen.box(at(-0.38, 0.08), at(0.76, 0.66), inks.partition.blend(accent, 0.45), radius: 0.26)
  pen.line([at(-0.34, 0.86), at(0.34, 0.86)], 0.16, inks.partition.blend(accent, 0.6))
  partitions = [
    at(-0.8, 1.25), at(-1.25, 1.25), at(-1.25, -1.25), at(1.25, -1.25), at(1.25, 1.25),
    at(0.8, 1.25),
  ]
  pen.line(partitions, 0.18, accent)
}

fn draw_belongings(pen: Pen, variety: Int, inks: Inks) {
  dimmed = 0.7 * inks.darkness
  if variety % 3 != 0 {
    pen.box(at(0.6, -0.85), at(0.38, 0.52), white.blend(inks.desk, dimmed))
  }

  mug_or_plant = [0x5c9e62, 0xffffff, 0xe39b3b, 0x5c9e62, 0x5b8fc9][variety.floor_mod(5)]
  pen.disc(at(-0.8, -0.6), 0.19, hex(mug_or_plant).blend(inks.desk, dimmed))
}

// The tape on the carpet that shows where a cubicle is going to go.
pub fn draw_tape(pen: Pen, center: Vector, color: Color) {
  pen.dashed(
    0.25,
    0.375,
    () => pen.line(outline(center - at(1.25, 1.25), at(2.5, 2.5)), 0.12, color),
  )
}
