// Draws the people, who stand up out of the map.
import ./color { Color, cord_red, hex, lamplight, navy, white }
import ./pen { Pen }
import ./vector { Vector, at }

pub data Looks { clothes: Color, skin: Color, hair: Color }

const cleaner = Looks { clothes: hex(0x8fd0c8), skin: hex(0xc98f68), hair: hex(0xd8d8e0) }

// Martin's height, which is where his words come from.
pub const head_height = 3.9

// Any number will choose somebody's looks.
pub fn worker(number: Int, clothes: Color) -> Looks {
  skins = [0xf5d0b5, 0xb97c50, 0xe9b490, 0xf2c6a4, 0x7a4b2e]
  hairs = [0xc9c9d2, 0x211a1c, 0xb5622c, 0xd9b24c, 0x211a1c]
  Looks { clothes, skin: hex(skins[number.floor_mod(5)]), hair: hex(hairs[number.floor_mod(5)]) }
}

// A person whose feet are at the origin. `stride` swings from -1 to 1 as they walk.
pub fn draw_person(pen: Pen, looks: Looks, stride: F64) {
  for side in [-1.0, 1.0] {
    pen.line([at(0.2 * side, -0.9), at(side * (0.2 + 0.25 * stride), -0.1)], 0.3, navy)
  }

  pen.box(at(-0.5, -2.0), at(1.0, 1.2), looks.clothes, radius: 0.32)
  pen.stroke(0.1, navy)
  pen.disc(at(0.0, -2.5), 0.52, looks.hair)
  pen.disc(at(0.0, -2.38), 0.4, looks.skin)
  pen.ring(at(0.0, -2.5), 0.52, 0.1, navy)
  for side in [-1.0, 1.0] { pen.disc(at(0.15 * side, -2.44), 0.05, navy) }
}

// His hair turns gray as `age` goes from 0 to 1.
fn martin(age: F64) -> Looks {
  Looks { clothes: white, skin: hex(0xf2c6a4), hair: hex(0x5a3d2b).blend(hex(0xa9a6a4), age) }
}

pub fn draw_martin(pen: Pen, feet: Vector, stride: F64, age: F64) {
  pen.place(feet, scale: 1.2, () => {
    draw_person(pen, martin(age), stride)
    pen.line([at(0.0, -1.85), at(0.0, -1.25)], 0.16, navy)
    draw_phone(pen)
  })
}

pub fn draw_martin_seated(pen: Pen, cubicle: Vector, age: F64) {
  pen.place(cubicle, () => draw_seated(pen, martin(age)))
}

// Someone at work, seen from above, in a cubicle whose center is the origin.
pub fn draw_seated(pen: Pen, looks: Looks) {
  for side in [-1.0, 1.0] { pen.disc(at(0.34 * side, -0.3), 0.13, looks.skin) }
  pen.line([at(-0.38, -0.1), at(-0.48, 0.5), at(0.48, 0.5), at(0.38, -0.1)], 0.32, looks.clothes)
  pen.disc(at(0.0, 0.32), 0.34, looks.hair)
}

fn draw_phone(pen: Pen) {
  coil = List.filled_by(28, i => {
    share = F64(i) / 27.0
    at(0.5 + 1.7 * share - 2.2 * share * share + 0.13 * (F64(i) * 1.6).sin(), 2.0 * share - 2.0)
  })

  pen.line(coil, 0.09, cord_red)
  pen.line([at(0.5, -2.75), at(0.68, -2.6), at(0.64, -2.2), at(0.4, -2.05)], 0.28, cord_red)
}

// The night service is the cleaner, who goes down the line in a pool of light.
pub fn draw_cleaner(pen: Pen, feet: Vector, stride: F64, opacity: F64) {
  pen.place(feet, opacity: opacity, () => {
    for radius in [2.6, 3.8, 5.2] { pen.disc(at(0.0, -1.0), radius, lamplight.faded(0.1)) }
    draw_person(pen, cleaner, stride)
    pen.line([at(0.4, -1.4), at(1.4, -0.2)], 0.14, white)
    pen.box(at(1.1, -0.35), at(0.9, 0.4), lamplight, radius: 0.15)
  })
}
