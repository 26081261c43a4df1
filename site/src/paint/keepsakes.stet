// Draws the things from the story that get pinned to the wall as the years go by.
import browser
import time { Date }
import ../rules/calendar { date_of }
import ./color { Inks, cord_red, hex, navy, white }
import ./pen { Pen }
import ./vector { Vector, at }

table Keepsake   | day: Int | x: F64 | y: F64 | tilt: F64 {
  swimming_badge | 11       | 71.0   | -11.0  | -0.1
  postcard       | 22       | 77.5   | -10.8  | 0.07
  beach_photo    | 28       | 72.6   | -5.2   | -0.06
  green_hat      | 34       | 85.6   | -9.6   | 0.2
  iris_drawing   | 39       | 80.6   | -5.0   | 0.05
}

const sea = hex(0x3f86d6)
const sunshine = hex(0xf7bd2b)
const hat_green = hex(0x2e9a4e)

pub fn draw_keepsakes(pen: Pen, date: Date, inks: Inks) {
  for keepsake in Keepsake.all {
    if date < date_of(keepsake.day) { continue }
    pen.place(at(keepsake.x, keepsake.y), opacity: 1.0 - 0.7 * inks.darkness, () => {
      pen.context.rotate(keepsake.tilt)
      match keepsake {
        :swimming_badge => draw_swimming_badge(pen)
        :postcard => draw_postcard(pen)
        :beach_photo => draw_beach_photo(pen)
        :green_hat => draw_hat(pen)
        :iris_drawing => draw_crayon_cloud(pen)
      }
    })
  }
}

fn draw_swimming_badge(pen: Pen) {
  for side in [-1.0, 1.0] { pen.line([Vector {}, at(0.7 * side, 2.2)], 0.6, cord_red) }
  pen.disc(Vector {}, 1.3, sea)
  pen.stroke(0.3, sunshine)
  for y in [-0.3, 0.35] {
    pen.line(List.filled_by(13, i => at(0.12 * F64(i - 6), y + 0.12 * F64(i).sin())), 0.15, white)
  }
}

fn draw_card(pen: Pen, draw_picture: fn()) {
  pen.box(at(-2.9, -1.9), at(5.8, 4.2), navy.faded(0.12))
  pen.box(at(-2.9, -2.1), at(5.8, 4.2), white)
  draw_picture()
  pen.disc(at(0.0, -2.0), 0.25, cord_red)
}

// It has a Lisbon tram on it.
fn draw_postcard(pen: Pen) {
  draw_card(pen, () => {
    pen.box(at(-2.6, -1.8), at(5.2, 3.6), sea)
    pen.line([at(0.0, -0.5), at(1.2, -1.6)], 0.1, navy)
    for x in [-0.9, 0.9] { pen.disc(at(x, 1.4), 0.33, navy) }
    pen.box(at(-1.7, -0.6), at(3.4, 1.9), sunshine, radius: 0.35)
    for x in [-1.3, -0.35, 0.6] { pen.box(at(x, -0.3), at(0.7, 0.7), white) }
  })
}

fn draw_beach_photo(pen: Pen) {
  draw_card(pen, () => {
    pen.box(at(-2.6, -1.8), at(5.2, 3.6), hex(0xcdeaf7))
    pen.box(at(-2.6, 0.0), at(5.2, 1.2), sea)
    pen.box(at(-2.6, 1.1), at(5.2, 0.7), hex(0xf0d9a0))
    pen.disc(at(1.8, 0.1), 0.2, sunshine)
    pen.box(at(-1.3, -0.1), at(1.0, 1.5), hex(0xe98aa0), radius: 0.35)
    pen.disc(at(-0.8, -0.5), 0.42, hex(0xf2c6a4))
    pen.place(at(-0.8, -0.75), scale: 0.27, () => draw_hat(pen))
    pen.box(at(-0.35, 0.5), at(0.6, 0.7), white, radius: 0.25)
    pen.disc(at(-0.05, 0.3), 0.3, hex(0xd9a277))
  })
}

fn draw_hat(pen: Pen) {
  pen.box(at(-1.5, -2.0), at(3.0, 2.4), hat_green, radius: 1.1)
  pen.box(at(-1.5, -0.75), at(3.0, 0.6), hex(0x1c6634))
  pen.line([at(-2.4, 0.1), at(2.4, 0.1)], 0.65, hat_green)
  pen.disc(at(0.9, -0.55), 0.48, white)
  pen.disc(at(0.9, -0.55), 0.2, sunshine)
}

fn draw_crayon_cloud(pen: Pen) {
  scribble = List.filled_by(60, i => {
    turn = 0.6 * F64(i)
    at(
      0.045 * F64(i) - 1.4 + 0.6 * turn.cos(),
      (0.5 + 0.2 * (0.23 * F64(i)).sin()) * turn.sin() - 0.6,
    )
  })

  draw_card(pen, () => {
    pen.line(scribble, 0.12, hex(0x9b3a96))
    for x in [-1.4, -0.3, 0.5, 1.5] { pen.line([at(x, 0.6), at(1.2 * x - 0.2, 1.5)], 0.14, sea) }
  })
}
