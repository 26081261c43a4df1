// Draws the north wall, which is folded back so that the window can be seen.
import math { tau }
import time { Date }
import zone
import ../rules/calendar { date_of, last_day, season_of }
import ./color { Color, Inks, cord_red, hex, navy, white }
import ./keepsakes
import ./pen { Lettering, Pen }
import ./sky { Sky, scatter, view_size }
import ./town
import ./vector { Vector, at, outline }

const window_corner = at(31.0, -13.3)
const glass = outline(Vector {}, view_size)

// The cutting from Dad's geranium comes in the post on this day.
const geranium_day = 7

pub fn draw_wall(pen: Pen, date: Date, sky: Sky, inks: Inks) {
  pen.place(window_corner, () => {
    draw_view(pen, date, sky)
    draw_frame(pen, inks)
  })

  pen.place(at(45.0, -2.7), () => draw_geranium(pen, date, inks))
  pen.place(at(25.2, -8.2), opacity: 1.0 - 0.5 * inks.darkness, () => draw_calendar(pen, date))
  pen.place(at(64.2, -8.2), opacity: 1.0 - 0.5 * inks.darkness, () => draw_clock(pen, sky.hour))
  keepsakes.draw_keepsakes(pen, date, inks)
}

fn draw_view(pen: Pen, date: Date, sky: Sky) {
  pen.clipped(glass, () => {
    sky.draw_backdrop(pen)
    town.draw_town(pen, season_of(date.month), sky)
    sky.draw_weather(pen)
  })
}

fn draw_frame(pen: Pen, inks: Inks) {
  paint = white.blend(inks.partition, inks.darkness)
  pen.line(glass, 0.6, paint)
  for share in [1.0 / 3.0, 2.0 / 3.0] {
    pen.box(at(view_size.x * share - 0.14, 0.0), at(0.28, view_size.y), paint)
  }

  pen.box(at(-0.9, view_size.y + 0.4), at(view_size.x + 1.8, 0.75), navy.faded(0.12), radius: 0.2)
  pen.box(at(-1.1, view_size.y + 0.1), at(view_size.x + 2.2, 0.75), paint, radius: 0.2)
}

// It starts with one leaf, and has eleven flowers in its last autumn.
fn draw_geranium(pen: Pen, date: Date, inks: Inks) {
  planted = date_of(geranium_day).day_number()
  if date.day_number() < planted { return }
  growth =
    min(1.0, F64(date.day_number() - planted) / F64(date_of(last_day - 2).day_number() - planted))
  green = hex(0x2f8a4c).blend(inks.wall, 0.5 * inks.darkness)
  for i in 0..=(14.0 * growth).to_int_clamped() {
    leaf = draw_stem(pen, i, 0.8 + 0.09 * F64(i), green)
    pen.disc(leaf, 0.4, green.blend(white, 0.25 * scatter(i)))
    pen.stroke(0.05, navy)
  }

  for i in 0..(11.0 * growth).to_int_clamped() {
    pen.disc(draw_stem(pen, i, 1.9 + 0.13 * F64(i), green), 0.33, cord_red)
    pen.stroke(0.07, white)
  }

  pot = [at(-0.9, -1.3), at(0.9, -1.3), at(0.65, 0.0), at(-0.65, 0.0)]
  pen.polygon(pot, hex(0x2d56a8).blend(inks.wall, 0.4 * inks.darkness))
}

// Draws a stem that leans a different way from the ones before it, and returns its tip.
fn draw_stem(pen: Pen, number: Int, length: F64, color: Color) -> Vector {
  lean = 2.0 * (0.6 + 0.618 * F64(number)).floor_mod(1.0) - 1.0
  tip = at(length * lean.sin(), -1.2 - length * lean.cos())
  pen.line([at(0.0, -1.2), tip], 0.08, color)
  tip
}

fn draw_calendar(pen: Pen, date: Date) {
  pen.box(at(-2.7, -2.8), at(5.4, 5.9), navy.faded(0.12), radius: 0.3)
  pen.box(at(-2.7, -3.0), at(5.4, 5.9), white, radius: 0.3)
  pen.box(at(-2.7, -3.0), at(5.4, 1.7), cord_red, radius: 0.3)
  month = zone.format("%^b %Y", date.start_of_day())
  pen.write(month, at(0.0, -2.1), Lettering { size: 0.95, color: white, max_width: 4.9 })
  pen.write("{date.day}", at(0.0, 0.4), Lettering { size: 2.7, color: navy })
  weekday = zone.format("%A", date.start_of_day())
  pen.write(weekday, at(0.0, 2.1), Lettering { size: 0.8, color: navy, weight: 400 })
}

fn draw_clock(pen: Pen, hour: F64) {
  pen.disc(Vector {}, 2.3, white)
  pen.stroke(0.3, navy)
  for mark in 0..12 { pen.disc(clock_hand(F64(mark) / 12.0, 1.8), 0.08, navy) }
  pen.line([Vector {}, clock_hand(hour / 12.0, 1.1)], 0.26, navy)
  pen.line([Vector {}, clock_hand(hour, 1.6)], 0.12, cord_red)
}

fn clock_hand(turns: F64, length: F64) -> Vector {
  at((turns * tau).sin(), -(turns * tau).cos()) * length
}

// The light that falls on the carpet, which swings round as the day goes on.
pub fn draw_daylight(pen: Pen, sky: Sky) {
  strength = if sky.weather is :sun | :heat | :frost { 0.42 } else { 0.16 }
  glow = hex(0xffdf6b).faded(strength * (1.0 - sky.darkness))
  lean = (12.5 - sky.hour.floor_mod(24.0)) * 3.0
  (left, right) = (window_corner.x, window_corner.x + view_size.x)
  beam = [
    at(left, -0.85),
    at(right, -0.85),
    at(right + lean + 6.0, 18.0),
    at(left + lean - 6.0, 18.0),
  ]
  pen.clipped(beam, () => pen.shade(at(0.0, -1.0), at(90.0, 19.0), glow, glow.faded(0.0)))
}
