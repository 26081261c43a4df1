// Draws the people, who stand up out of the map, and what they say.
import ./color { Color, cord_red, hex, lamplight, navy, white }
import ./pen { Lettering, Pen, in_two_lines }
import ./vector { Vector, at }

pub data Looks { clothes: Color, skin: Color, hair: Color }

const cleaner = Looks { clothes: hex(0x8fd0c8), skin: hex(0xc98f68), hair: hex(0xd8d8e0) }

// Martin's height, which is where his words come from.
pub const head_height = 3.9

// A person whose feet are at the origin. `stride` swings from -1 to 1 as they walk.
pub fn draw_person(pen: Pen, looks: Looks, stride: F64) {
  for side in [-1.0, 1.0] {
    pen.line([at(0.2 * side, -0.9), at(side * (0.2 + 0.25 * stride), -0.1)], 0.3, navy)
  }

  pen.box(at(-0.5, -2.0), at(1.0, 1.2), looks.clothes, radius: 0.32)
  pen.stroke(0.1, navy)
  pen.disc(at(0.0, -2.5), 0.52, looks.hair)
  pen.disc(at(0.0, -2.38), 0.4, looks.skin)
  pen.ring(at(0.0, -2.5), 0.52, 0.1, navy)
  for side in [-1.0, 1.0] { pen.disc(at(0.15 * side, -2.44), 0.05, navy) }
}

// His hair turns gray as `age` goes from 0 to 1.
fn martin(age: F64) -> Looks {
  Looks { clothes: white, skin: hex(0xf2c6a4), hair: hex(0x5a3d2b).blend(hex(0xa9a6a4), age) }
}

pub fn draw_martin(pen: Pen, feet: Vector, stride: F64, age: F64) {
  pen.place(feet, scale: 1.2, () => {
    draw_person(pen, martin(age), stride)
    pen.line([at(0.0, -1.85), at(0.0, -1.25)], 0.16, navy)
    draw_phone(pen)
  })
}

pub fn draw_martin_seated(pen: Pen, cubicle: Vector, age: F64) {
  pen.place(cubicle, () => draw_seated(pen, martin(age)))
}

// Someone at work, seen from above, in a cubicle whose center is the origin.
pub fn draw_seated(pen: Pen, looks: Looks) {
  for side in [-1.0, 1.0] { pen.disc(at(0.34 * side, -0.3), 0.13, looks.skin) }
  pen.line([at(-0.38, -0.1), at(-0.48, 0.5), at(0.48, 0.5), at(0.38, -0.1)], 0.32, looks.clothes)
  pen.disc(at(0.0, 0.32), 0.34, looks.hair)
}

fn draw_phone(pen: Pen) {
  coil = List.filled_by(28, i => {
    share = F64(i) / 27.0
    at(0.5 + 1.7 * share - 2.2 * share * share + 0.13 * (F64(i) * 1.6).sin(), 2.0 * share - 2.0)
  })

  pen.line(coil, 0.09, cord_red)
  pen.line([at(0.5, -2.75), at(0.68, -2.6), at(0.64, -2.2), at(0.4, -2.05)], 0.28, cord_red)
}

// The night service is the cleaner, who goes down the line in a pool of light.
pub fn draw_cleaner(pen: Pen, feet: Vector, stride: F64, opacity: F64) {
  pen.place(feet, opacity: opacity, () => {
    for radius in [2.6, 3.8, 5.2] { pen.disc(at(0.0, -1.0), radius, lamplight.faded(0.1)) }
    draw_person(pen, cleaner, stride)
    pen.line([at(0.4, -1.4), at(1.4, -0.2)], 0.14, white)
    pen.box(at(1.1, -0.35), at(0.9, 0.4), lamplight, radius: 0.15)
  })
}

// A speech bubble. It's drawn in the screen's pixels, so that it can be read at any zoom, and it's
// left out if whoever is speaking is off the screen.
pub fn draw_speech(
  pen: Pen,
  words: Str,
  tip: Vector,
  is_below: Bool,
  color: Color,
  screen: Vector,
) {
  if not (0.0 <= tip.x <= screen.x and 0.0 <= tip.y <= screen.y) { return }

  style = Lettering {
    size: if screen.x < 600.0 { 12.0 } else { 15.0 },
    color: navy,
    weight: 500,
    max_width: screen.x,
  }

  lines = in_two_lines(words, 28)
  widest = lines.map(line => pen.width_of(line, style)).max() else 0.0
  spacing = 1.25 * style.size
  size = at(widest + 22.0, F64(lines.size) * spacing + 12.0)
  edge = tip.y + (if is_below { 10.0 } else { -10.0 })
  left = max(4.0, min(tip.x - 22.0, screen.x - size.x - 4.0))
  corner = at(left, if is_below { edge } else { edge - size.y })
  pen.polygon([tip, at(tip.x - 6.0, edge), at(tip.x + 6.0, edge)], color)
  pen.box(corner, size, white, radius: 9.0)
  pen.stroke(2.0, color)
  pen.write_lines(lines, corner + size / 2.0, spacing, style)
}
