// Draws the people, who stand up out of the map, and what they say.
import ./color { Color, cord_red, hex, lamplight, navy, white }
import ./pen { Lettering, Pen, in_two_lines }
import ./vector { Vector, at }

pub data Looks { clothes: Color, skin: Color, hair: Color }

const martin = Looks { clothes: white, skin: hex(0xf2c6a4), hair: hex(0x5a3d2b) }
const cleaner = Looks { clothes: hex(0x8fd0c8), skin: hex(0xc98f68), hair: hex(0xd8d8e0) }

// Martin's height, which is where his words come from.
pub const head_height = 3.9

// A person whose feet are at the origin. `stride` swings from -1 to 1 as they walk.
pub fn draw_person(pen: Pen, looks: Looks, stride: F64) {
  for side in [-1.0, 1.0] {
    pen.line([at(0.2 * side, -0.9), at(side * (0.2 + 0.25 * stride), -0.1)], 0.3, navy)
  }

  pen.box(at(-0.5, -2.0), at(1.0, 1.2), looks.clothes, radius: 0.32)
  pen.stroke(0.1, navy)
  pen.disc(at(0.0, -2.5), 0.52, looks.hair)
  pen.disc(at(0.0, -2.38), 0.4, looks.skin)
  pen.ring(at(0.0, -2.5), 0.52, 0.1, navy)
  for side in [-1.0, 1.0] { pen.disc(at(0.15 * side, -2.44), 0.05, navy) }
}

// His hair turns gray as `age` goes from 0 to 1.
pub fn draw_martin(pen: Pen, feet: Vector, stride: F64, is_on_phone: Bool, age: F64) {
  pen.place(feet, scale: 1.2, () => {
    draw_person(pen, Looks { ..martin, hair: martin.hair.blend(hex(0xa9a6a4), age) }, stride)
    pen.line([at(0.0, -1.85), at(0.0, -1.25)], 0.16, navy)
    if is_on_phone { draw_phone(pen) }
  })
}

fn draw_phone(pen: Pen) {
  coil = List.filled_by(28, i => {
    share = F64(i) / 27.0
    at(0.5 + 1.7 * share - 2.2 * share * share + 0.13 * (F64(i) * 1.6).sin(), 2.0 * share - 2.0)
  })

  pen.line(coil, 0.09, cord_red)
  pen.line([at(0.5, -2.75), at(0.68, -2.6), at(0.64, -2.2), at(0.4, -2.05)], 0.28, cord_red)
}

// The night service is the cleaner, who goes down the line in a pool of light.
pub fn draw_cleaner(pen: Pen, feet: Vector, stride: F64, opacity: F64) {
  pen.place(feet, opacity: opacity, () => {
    for radius in [2.6, 3.8, 5.2] { pen.disc(at(0.0, -1.0), radius, lamplight.faded(0.1)) }
    draw_person(pen, cleaner, stride)
    pen.line([at(0.4, -1.4), at(1.4, -0.2)], 0.14, white)
    pen.box(at(1.1, -0.35), at(0.9, 0.4), lamplight, radius: 0.15)
  })
}

// A speech bubble. It's drawn in the screen's pixels, so that it can be read at any zoom, and it's
// left out if whoever is speaking is off the screen.
pub fn draw_speech(pen: Pen, words: Str, mouth: Vector, color: Color, screen: Vector) {
  if not (0.0 <= mouth.x <= screen.x and 0.0 <= mouth.y <= screen.y) { return }

  style = Lettering {
    size: if screen.x < 600.0 { 12.0 } else { 15.0 },
    color: navy,
    weight: 500,
    max_width: screen.x,
  }

  lines = in_two_lines(words, 28)
  widest = lines.map(line => pen.width_of(line, style)).max() else 0.0
  spacing = 1.25 * style.size
  size = at(widest + 22.0, F64(lines.size) * spacing + 12.0)
  corner =
    at(max(4.0, min(mouth.x - 22.0, screen.x - size.x - 4.0)), max(4.0, mouth.y - size.y - 9.0))
  bottom = corner.y + size.y
  pen.polygon([at(mouth.x, bottom + 9.0), at(mouth.x, bottom), at(mouth.x + 9.0, bottom)], color)
  pen.box(corner, size, white, radius: 9.0)
  pen.stroke(2.0, color)
  pen.write_lines(lines, corner + size / 2.0, spacing, style)
}
